// A quick estimate of how many tiles have ink, for each of many grids over the same artwork.
//
// The artwork is divided at every seam that any of the grids has. Running totals of the fragments
// in those boxes then give the fragments in any tile by four lookups.
import ./detail { Fragment }
import ./grid { Axis }

pub type Tally { across: List<Int>, down: List<Int>, totals: List<List<Int>> }

pub fn Tally.new(fragments: [Fragment], across_choices: [Axis], down_choices: [Axis]) -> Tally {
  (across, down) = (all_seams(across_choices), all_seams(down_choices))
  var totals = List.filled(down.size + 2, List.filled(across.size + 2, 0))
  for fragment in fragments {
    totals[box_end(down, fragment.at.y)][box_end(across, fragment.at.x)] += 1
  }

  for row in 1..totals.size {
    var in_row = 0
    for column in 1..across.size + 2 {
      in_row += totals[row][column]
      totals[row][column] = totals[row - 1][column] + in_row
    }
  }

  Tally { across, down, totals }
}

// Both axes have to be among those that the tally was made for.
pub fn Tally.inked_tiles(self, across: Axis, down: Axis) -> Int {
  (columns, rows) = (tile_edges(@across, across), tile_edges(@down, down))
  var count = 0
  for row in 1..rows.size {
    (above, below) = (rows[row - 1], rows[row])
    for column in 1..columns.size {
      (left, right) = (columns[column - 1], columns[column])
      down_to_bottom = @totals[below][right] - @totals[below][left]
      down_to_top = @totals[above][right] - @totals[above][left]
      if down_to_bottom > down_to_top { count += 1 }
    }
  }

  count
}

fn all_seams(choices: [Axis]) -> List<Int> { choices.flat_map(axis => axis.seams()).sorted() }

// How many boxes there are up to and including the one that has this position.
fn box_end(seams: [Int], position: Int) -> Int {
  seams.partition_point(seam => seam <= position) + 1
}

fn tile_edges(seams: [Int], axis: Axis) -> List<Int> {
  [0] + axis.seams().map(seam => box_end(seams, seam - 1)) + [seams.size + 1]
}
