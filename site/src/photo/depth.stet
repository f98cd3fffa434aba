// How far pixels are from the edge of the ink, and which ink is thick enough to be outlined.
import ./mask { Mask, Spot }

// Distances are in thirds of a pixel, so that a step to a corner can be a whole number too. That
// puts them within 6% of the truth. They stop at 255, which is further than anything here looks.
pub const side_step = 3
const corner_step = 4

// No line of 16 pixels is this deep, and no two together are as deep as a filled shape.
const broad_depth = 10 * side_step
const filled_depth = 18 * side_step

// For each cell, the distance to the nearest pixel that isn't in the mask.
pub fn depths_in(mask: Mask) -> List<u8> { distances(mask, mask.cells.map(cell => cell * 255)) }

fn distances_to(mask: Mask) -> List<u8> {
  distances(mask, mask.cells.map(cell => 255 - cell * 255))
}

// Spreads out from the cells that are 0, in a sweep down the picture and another back up.
fn distances(mask: Mask, take cells: List<u8>) -> List<u8> {
  down = mask.stride()
  for y in 0..mask.height {
    for spot in mask.spot(0, y)..mask.spot(mask.width, y) { shorten(edit cells, spot, -1, -down) }
  }

  for y in reverse 0..mask.height {
    for spot in reverse mask.spot(0, y)..mask.spot(mask.width, y) {
      shorten(edit cells, spot, 1, down)
    }
  }

  cells
}

fn shorten(edit cells: List<u8>, spot: Spot, across: Int, down: Int) {
  if cells[spot] == 0 { return }
  by_side = Int(min(cells[spot + across], cells[spot + down])) + side_step
  by_corner = Int(min(cells[spot + down - 1], cells[spot + down + 1])) + corner_step
  cells[spot] = u8(min(Int(cells[spot]), min(by_side, by_corner)))
}

// The ink that's to be outlined. It spreads from the deepest ink for as far as the
// ink is broader than a line, so a shape of uneven thickness has one outline. A slit counts toward
// the breadth, or the ink between two of them would be taken for a line.
pub fn filled_shapes(ink: Mask, depths: [u8]) -> Mask {
  if not depths.any(depth => depth >= filled_depth) { return Mask.empty(ink.width, ink.height) }
  solid = without_slits(ink)
  var broad = Mask {
    ..ink,
    cells: depths_in(solid).map(it => if it >= broad_depth { 1 } else { 0 }),
  }

  var cores = Mask.empty(ink.width, ink.height)
  for spot, depth in depths {
    if depth >= filled_depth and broad.has(spot) {
      for it in broad.take_patch(spot) { cores.add(it) }
    }
  }

  gaps = distances_to(cores)
  var shapes = Mask { ..ink, cells: gaps.map(gap => if gap < broad_depth { 1 } else { 0 }) }

  // Growing the cores again has rounded them, so their corners are among the ink that's left.
  var rest = Mask { ..ink, cells: List.filled_by(gaps.size, i => solid.cells[i] - shapes.cells[i]) }
  lengths = measured_through(rest, gaps)
  for start in rest.spots() {
    if not rest.has(start) { continue }
    patch = rest.take_patch(start)
    if is_corner(patch, lengths, edit rest) {
      for spot in patch { shapes.add(spot) }
    }
  }

  Mask { ..ink, cells: List.filled_by(gaps.size, i => shapes.cells[i] & ink.cells[i]) }
}

// A slit is a patch of paper that's no broader than a line, and mostly narrower than the ink beside
// it. The cells of cross-hatching are wider than its lines, so they aren't slits.
fn without_slits(ink: Mask) -> Mask {
  paper = ink.inverted()
  depths = depths_in(paper)
  var solid = copy ink, unseen = copy paper
  for start in 0..paper.cells.size {
    if not unseen.has(start) { continue }

    // Ink is joined even at a corner, so paper isn't.
    patch = unseen.take_by(paper.side_steps(), start)
    if patch.all(spot => depths[spot] < broad_depth) and is_narrower(patch, paper, ink) {
      for spot in patch { solid.add(spot) }
    }
  }

  solid
}

// At each place on its edge, the paper and the ink are measured along one row or column.
fn is_narrower(patch: [Spot], paper: Mask, ink: Mask) -> Bool {
  var lead = 0
  for spot in patch {
    for step in ink.side_steps() {
      if not ink.has(spot + step) { continue }
      width = paper.run_from(spot, -step)
      lead += if ink.run_from(spot + step, step, most: width) == width { 1 } else { -1 }
    }
  }

  lead > 0
}

// The distances to the cores again, but by way of this ink alone. A point can be near another core
// that's across some paper, which says nothing about how it tapers.
fn measured_through(rest: Mask, take gaps: List<u8>) -> List<u8> {
  var waiting = Deque<Spot>()
  for spot in rest.spots() {
    touches_shape = rest.steps().any(step => gaps[spot + step] < broad_depth)
    if touches_shape { waiting.push_back(spot) } else { gaps[spot] = 255 }
  }

  while waiting.pop_front() is some(from) {
    for i, step in rest.steps() {
      gap = Int(gaps[from]) + if i % 2 == 0 { side_step } else { corner_step }
      if rest.has(from + step) and gap < gaps[from + step] {
        gaps[from + step] = u8(gap)
        waiting.push_back(from + step)
      }
    }
  }

  gaps
}

// A corner meets its shape in one place, and is stubby or tapers. A line does neither, or joins at
// both ends. The patch has just been taken from `rest`, which is borrowed to follow the join.
fn is_corner(patch: [Spot], gaps: [u8], edit rest: Mask) -> Bool {
  join = patch.filter(spot => gaps[spot] < broad_depth + corner_step)
  furthest = Int(patch.map(spot => gaps[spot]).max() else 0)
  is_stubby = 2 * (furthest - broad_depth) <= join.size * side_step
  tapers = 3 * patch.count(spot => gaps[spot] > (broad_depth + furthest) / 2) <= patch.size
  if furthest == 255 or not (is_stubby or tapers) { return false }
  first = join.first() else return false
  for spot in join { rest.add(spot) }
  is_one_place = rest.take_patch(first).size == join.size
  for spot in join { rest.remove(spot) }
  is_one_place
}
