// Ink that's been worn down to lines one pixel wide: the middles of lines, and the rims of shapes.
import /site/src/input/vector { Vector }
import ./depth { depths_in, side_step }
import ./filled { filled_shapes }
import ./mask { Mask, Spot }

const largest_pinhole = 12

// `hollow` is the ink before it's thinned, with just the rims of its filled shapes.
pub data Skeleton { mask: Mask, hollow: Mask, depths: List<u8> }

pub fn Skeleton.of(ink: Mask) -> Skeleton {
  var mask = without_pinholes(ink)
  depths = depths_in(mask)
  shapes = filled_shapes(mask, depths)
  for spot in shapes.spots() {
    if mask.side_steps().all(step => shapes.has(spot + step)) { mask.remove(spot) }
  }

  hollow = copy mask

  // Rims and ridges stay until the rest has gone, or a rim would be dented and a taper worn short.
  slopes = mask.spots().filter(spot => not shapes.has(spot) and not is_ridge(spot, mask, depths))
  thin(edit mask, depths, slopes)
  thin(edit mask, depths, mask.spots())
  Skeleton { mask, hollow, depths }
}

// Whether the ink gets little or no deeper from here, whichever way you go. A rough edge doesn't
// count.
fn is_ridge(spot: Spot, mask: Mask, depths: [u8]) -> Bool {
  if depths[spot] < 2 * side_step { return false }
  for i, step in mask.steps() {
    if depths[spot + step] > Int(depths[spot]) + 1 + i % 2 { return false }
  }

  true
}

pub fn Skeleton.place(self, spot: Spot) -> Vector { @mask.middle_of(spot) }
pub fn Skeleton.distance(self, a: Spot, b: Spot) -> F64 { (@place(a) - @place(b)).length() }

// Half the ink's thickness there, in pixels.
pub fn Skeleton.radius_at(self, spot: Spot) -> F64 { F64(@depths[spot]) / F64(side_step) }

// A pencil misses the paper's grain, and each fleck of white would split its line into a loop.
fn without_pinholes(ink: Mask) -> Mask {
  var filled = copy ink
  down = ink.stride()
  for start in down..ink.cells.size {
    if ink.has(start - 1) and ink.has(start - down) and not filled.has(start) {
      for spot in pinhole_at(start, ink) { filled.add(spot) }
    }
  }

  filled
}

// This is empty unless the pixel is in a small hole, all of whose pixels touch ink.
fn pinhole_at(start: Spot, ink: Mask) -> List<Spot> {
  var hole: List<Spot> = [start], done = 0
  while done < hole.size {
    spot = hole[done]
    done += 1
    if hole.size > largest_pinhole or not ink.covers(ink.pixel(spot)) { return [] }
    if neighbours(ink, spot) == 0 { return [] }
    for step in ink.side_steps() {
      if not ink.has(spot + step) { hole.push_unique(spot + step) }
    }
  }

  hole
}

// Takes away those of these pixels that can be spared, shallowest first, so that the deepest stay.
fn thin(edit mask: Mask, depths: [u8], spots: [Spot]) {
  var layers = List.filled(256 / side_step + 1, List<Spot>()), exposed = List<Spot>()
  for spot in spots { layers[Int(depths[spot]) / side_step].push(spot) }
  for layer in layers {
    if layer.is_empty() { continue }
    exposed.extend(layer)
    while peel(edit mask, exposed) { exposed.retain(spot => mask.has(spot)) }
  }
}

// It goes one side at a time, or it would eat along a line that's two pixels wide. Returns whether
// it took any.
fn peel(edit mask: Mask, spots: [Spot]) -> Bool {
  var has_peeled = false
  for step in mask.side_steps() {
    for spot in spots.filter(spot => mask.has(spot) and not mask.has(spot + step)) {
      if is_spare[neighbours(mask, spot)] {
        mask.remove(spot)
        has_peeled = true
      }
    }
  }

  has_peeled
}

// A bit for each neighbour that's in the mask, clockwise from the one above.
fn neighbours(mask: Mask, spot: Spot) -> u8 {
  (above, below) = (spot - mask.stride(), spot + mask.stride())
  cells = mask.cells
  cells[above]
    | (cells[above + 1] << 1)
    | (cells[spot + 1] << 2)
    | (cells[below + 1] << 3)
    | (cells[below] << 4)
    | (cells[below - 1] << 5)
    | (cells[spot - 1] << 6)
    | (cells[above - 1] << 7)
}

// Whether a pixel that has these neighbours can go without shortening a line, parting the ink or
// opening a loop. It can if they make just one run round it, as counted by Yokoi's method.
const is_spare: List<Bool> = List.filled_by(256, bits => {
  is_set = List.filled_by(9, i => ((bits >> (i % 8)) & 1) == 1)
  runs = [0, 2, 4, 6].count(i => not is_set[i] and (is_set[i + 1] or is_set[i + 2]))
  runs == 1 and is_set[..8].count(it => it) > 1
})
