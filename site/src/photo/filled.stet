// Which ink is thick enough to be outlined, in place of having a line down its middle.
import ./depth { corner_step, depths_in, distances_to, far, side_step }
import ./mask { Mask, Spot }

// No line of 16 pixels is this deep, and no two together are as deep as a filled shape.
const broad_depth = 10 * side_step
const filled_depth = 18 * side_step

// A shape spreads from the deepest ink for as far as the ink is broader than a line, so one of
// uneven thickness has one outline. A slit counts toward the breadth, or the ink between two of
// them would be taken for a line.
pub fn filled_shapes(ink: Mask, depths: [u8]) -> Mask {
  if not depths.any(depth => depth >= filled_depth) { return Mask.empty(ink.width, ink.height) }
  solid = without_slits(ink)
  from_cores = distances_to(cores_of(solid, depths))
  rounded = Mask { ..ink, cells: from_cores.map(it => if it < broad_depth { 1 } else { 0 }) }
  with_corners(rounded, solid, from_cores).intersection(ink)
}

// A slit is a patch of paper that's no broader than a line, and mostly narrower than the ink beside
// it. The cells of cross-hatching are wider than its lines, so they aren't slits.
fn without_slits(ink: Mask) -> Mask {
  paper = ink.inverted()
  depths = depths_in(paper)
  var solid = copy ink, unseen = copy paper
  for start in 0..paper.cells.size {
    if not unseen.has(start) { continue }

    // Ink is joined even at a corner, so paper isn't.
    patch = unseen.take_by(paper.side_steps(), start)
    if patch.all(spot => depths[spot] < broad_depth) and is_narrower(patch, paper, ink) {
      for spot in patch { solid.add(spot) }
    }
  }

  solid
}

// At each place on its edge, the paper and the ink are measured along one row or column.
fn is_narrower(patch: [Spot], paper: Mask, ink: Mask) -> Bool {
  var lead = 0
  for spot in patch {
    for step in ink.side_steps() {
      if not ink.has(spot + step) { continue }
      width = paper.run_from(spot, -step)
      lead += if ink.run_from(spot + step, step, most: width) == width { 1 } else { -1 }
    }
  }

  lead > 0
}

// A shape's core is what's left once the depth of a line is worn from its edge. It has to reach
// some ink that's as deep as a filled shape, by the depths from before the slits were filled.
fn cores_of(solid: Mask, depths: [u8]) -> Mask {
  var broad = Mask {
    ..solid,
    cells: depths_in(solid).map(it => if it >= broad_depth { 1 } else { 0 }),
  }

  var cores = Mask.empty(solid.width, solid.height)
  for spot, depth in depths {
    if depth >= filled_depth and broad.has(spot) {
      for it in broad.take_patch(spot) { cores.add(it) }
    }
  }

  cores
}

// Growing the cores again has rounded the shapes, so their corners are among the ink that's left.
fn with_corners(take shapes: Mask, solid: Mask, take from_cores: List<u8>) -> Mask {
  var rest = solid.difference(shapes)
  spots = rest.spots()
  distances = measured_through(rest, spots, from_cores)
  for start in spots {
    if not rest.has(start) { continue }
    patch = rest.take_patch(start)
    if is_corner(patch, distances, rest.steps()) {
      for spot in patch { shapes.add(spot) }
    }
  }

  shapes
}

// The distances to the cores again, but by way of this ink alone. A point can be near another core
// that's across some paper, which says nothing about how it tapers.
fn measured_through(rest: Mask, spots: [Spot], take distances: List<u8>) -> List<u8> {
  var waiting = Deque<Spot>()
  for spot in spots {
    touches_shape = rest.steps().any(step => distances[spot + step] < broad_depth)
    if touches_shape { waiting.push_back(spot) } else { distances[spot] = far }
  }

  while waiting.pop_front() is some(from) {
    for i, step in rest.steps() {
      distance = Int(distances[from]) + if i % 2 == 0 { side_step } else { corner_step }
      if rest.has(from + step) and distance < distances[from + step] {
        distances[from + step] = u8(distance)
        waiting.push_back(from + step)
      }
    }
  }

  distances
}

// A corner meets its shape in one place, and is stubby or tapers. A line does neither, or joins at
// both ends.
fn is_corner(patch: [Spot], distances: [u8], steps: [Int]) -> Bool {
  join = patch.filter(spot => distances[spot] < broad_depth + corner_step)
  furthest = Int(patch.map(spot => distances[spot]).max() else 0)
  is_stubby = 2 * (furthest - broad_depth) <= join.size * side_step
  tapers = 3 * patch.count(spot => distances[spot] > (broad_depth + furthest) / 2) <= patch.size
  furthest < far and (is_stubby or tapers) and is_one_patch(join, steps)
}

fn is_one_patch(spots: [Spot], steps: [Int]) -> Bool {
  var waiting: List<Spot> = [spots.first() else return false]
  var unreached = Set.of(spots[1..])
  while waiting.pop() is some(spot) {
    for step in steps {
      if unreached.swap_remove(spot + step) { waiting.push(spot + step) }
    }
  }

  unreached.is_empty()
}
