// How far pixels are from the edge of the ink.
import ./mask { Mask, Spot }

// Distances are in thirds of a pixel, so that a step to a corner can be a whole number too. That
// puts them within 6% of the truth.
pub const side_step = 3
pub const corner_step = 4

// They stop here, which is further than anything looks.
pub const far: u8 = 255

// For each cell, the distance to the nearest pixel that isn't in the mask.
pub fn depths_in(mask: Mask) -> List<u8> { distances(mask, mask.cells.map(cell => cell * far)) }

// For each cell, the distance to the nearest pixel that is.
pub fn distances_to(mask: Mask) -> List<u8> {
  distances(mask, mask.cells.map(cell => far - cell * far))
}

// Spreads out from the cells that are 0, in a sweep down the picture and another back up.
fn distances(mask: Mask, take cells: List<u8>) -> List<u8> {
  down = mask.stride()
  for y in 0..mask.height {
    for spot in mask.spot(0, y)..mask.spot(mask.width, y) { shorten(edit cells, spot, -1, -down) }
  }

  for y in reverse 0..mask.height {
    for spot in reverse mask.spot(0, y)..mask.spot(mask.width, y) {
      shorten(edit cells, spot, 1, down)
    }
  }

  cells
}

fn shorten(edit cells: List<u8>, spot: Spot, across: Int, down: Int) {
  if cells[spot] == 0 { return }
  by_side = Int(min(cells[spot + across], cells[spot + down])) + side_step
  by_corner = Int(min(cells[spot + down - 1], cells[spot + down + 1])) + corner_step
  cells[spot] = u8(min(Int(cells[spot]), min(by_side, by_corner)))
}
