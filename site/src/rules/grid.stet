// A grid of overlapping sheets, laid over the artwork.
//
// A seam runs down the middle of each overlap. The part of a sheet that's between its seams is its
// tile, which is all that shows once the poster is glued. It's printed a little further each way,
// and that extra half of the overlap is its bleed.
import ./artwork { longest_area }
import ./cell { Cell }
import ./geometry { Point, Rect }
import ./paper { Format, Overlap, narrowest_overlap, widest_overlap }
import ./units { mm }

// The grid in one direction. The first sheet's printable area begins `shift` before the artwork.
pub type Axis {
  pub readonly length: Int,
  pub readonly step: Int,
  pub readonly bleed: Int,
  pub readonly shift: Int,
  pub readonly count: Int,
}
  claim 0 < @length <= longest_area and narrowest_overlap <= 2 * @bleed <= widest_overlap
  claim 120 * mm <= @step <= 440 * mm and 0 <= @shift < @step and 1 <= @count <= 50
  // The sheets reach the end of the artwork, and one fewer wouldn't.
  claim @count * @step + 2 * @bleed - @shift >= @length
  claim @count == 1 or (@count - 1) * @step + 2 * @bleed - @shift < @length

// Sliding by a whole step gives the same grid, so any shift will do.
pub fn Axis.new(length: Int, printable: Int, overlap: Overlap, shift: Int) -> Axis {
  require 0 < length <= longest_area and 150 * mm <= printable <= 440 * mm
  claim result.shift == shift.floor_mod(result.step)

  bleed = overlap / 2
  step = printable - 2 * bleed
  wrapped = shift.floor_mod(step)
  count = max((length + wrapped - 2 * bleed).ceil_div(step), 1)
  Axis { length, step, bleed, shift: wrapped, count }
}

pub fn Axis.slid_to(self, shift: Int) -> Axis {
  claim result.length == @length and result.step == @step and result.bleed == @bleed

  Axis(@length, @step + 2 * @bleed, 2 * @bleed, shift)
}

// Where the seam before this row or column is, or would be if it had a neighbour there.
pub fn Axis.seam(self, index: Int) -> Int { index * @step + @bleed - @shift }

pub fn Axis.seams(self) -> List<Int> { List.filled_by(@count - 1, i => @seam(i + 1)) }

// Nothing overlaps the outside of the grid, so the tiles there take in their bleed.
pub fn Axis.tile_start(self, index: Int) -> Int {
  if index == 0 { @seam(0) - @bleed } else { @seam(index) }
}

pub fn Axis.tile_end(self, index: Int) -> Int {
  if index == @count - 1 { @seam(@count) + @bleed } else { @seam(index + 1) }
}

// The row or column whose tile has this position.
pub fn Axis.index_at(self, position: Int) -> Int {
  claim 0 <= result < @count
  claim if 0 <= position <= @length { @tile_start(result) <= position <= @tile_end(result) }

  (position - @seam(0)).floor_div(@step).clamp(0, @count - 1)
}

// The shift that leaves as much spare paper after the artwork as before it, with no extra sheet.
pub fn Axis.centring_shift(self) -> Int {
  fewest = max((@length - 2 * @bleed).ceil_div(@step), 1)
  (fewest * @step + 2 * @bleed - @length) / 2
}

pub type Grid { pub readonly format: Format, pub readonly across: Axis, pub readonly down: Axis }
  claim @across.bleed == @down.bleed
  claim @across.step + 2 * @across.bleed == @format.printable().width()
  claim @down.step + 2 * @down.bleed == @format.printable().height()

// `area` is the artwork's, which begins at the origin.
pub fn Grid.new(area: Rect, format: Format, overlap: Overlap, shift: Point) -> Grid {
  claim result.across.length == area.right and result.down.length == area.bottom
  claim result.format == format and result.bleed() == overlap / 2

  printable = format.printable()
  Grid {
    format,
    across: Axis(area.right, printable.width(), overlap, shift.x),
    down: Axis(area.bottom, printable.height(), overlap, shift.y),
  }
}

// Whether two grids have the same sheets and overlap over the same area, however they're slid.
pub spec fn Grid.is_slide_of(self, other: Grid) -> Bool {
  @format == other.format
    and @bleed() == other.bleed()
    and @across.length == other.across.length
    and @down.length == other.down.length
}

// Whether some sheet's printable area begins this far before the artwork, across and down.
pub spec fn Grid.is_slid_to(self, shift: Point) -> Bool {
  @across.shift == shift.x.floor_mod(@across.step) and @down.shift == shift.y.floor_mod(@down.step)
}

pub fn Grid.slid_to(self, shift: Point) -> Grid {
  claim result.is_slide_of(self) and result.is_slid_to(shift)

  Grid { format: @format, across: @across.slid_to(shift.x), down: @down.slid_to(shift.y) }
}

pub fn Grid.bleed(self) -> Int { @across.bleed }
pub fn Grid.shift(self) -> Point { Point { x: @across.shift, y: @down.shift } }

pub fn Grid.has(self, cell: Cell) -> Bool {
  0 <= cell.row < @down.count and 0 <= cell.column < @across.count
}

// Every cell, in reading order.
pub fn Grid.cells(self) -> List<Cell> {
  claim every cell: Cell { result.has(cell) == @has(cell) }

  var cells = List<Cell>()
  for row in 0..@down.count {
    for column in 0..@across.count { cells.push(Cell { row, column }) }
  }

  cells
}

pub fn Grid.cell_at(self, point: Point) -> Cell {
  Cell { row: @down.index_at(point.y), column: @across.index_at(point.x) }
}

// The box between a cell's four seams.
pub fn Grid.seams_round(self, cell: Cell) -> Rect {
  Rect {
    left: @across.seam(cell.column),
    top: @down.seam(cell.row),
    right: @across.seam(cell.column + 1),
    bottom: @down.seam(cell.row + 1),
  }
}

pub fn Grid.tile(self, cell: Cell) -> Rect {
  Rect {
    left: @across.tile_start(cell.column),
    top: @down.tile_start(cell.row),
    right: @across.tile_end(cell.column),
    bottom: @down.tile_end(cell.row),
  }
}

// Where the top left corner of a cell's paper is on the poster, before it's trimmed.
pub fn Grid.corner(self, cell: Cell) -> Point {
  @seams_round(cell).grown(@bleed()).top_left().minus(@format.printable().top_left())
}

// Whether the printer can reach this point of the poster on a cell's sheet.
pub spec fn Grid.can_print(self, cell: Cell, point: Point) -> Bool {
  @format.can_print(point.x - @corner(cell).x, point.y - @corner(cell).y)
}

// The part of the poster that a cell's sheet can print.
pub fn Grid.printable(self, cell: Cell) -> Rect {
  claim every point: Point { result.has(point) == @can_print(cell, point) }
  claim result.holds(@tile(cell))
  claim result == @seams_round(cell).grown(@bleed())

  @format.printable().moved(@corner(cell))
}

// What two neighbours can both print is as wide as the overlap, and has their seam down its middle.
pub proof fn neighbours_overlap(grid: Grid, cell: Cell) {
  require grid.has(cell)

  spec own = grid.printable(cell)
  spec seams = grid.seams_round(cell)
  claim own.right == seams.right + grid.bleed() and own.bottom == seams.bottom + grid.bleed()
  claim grid.printable(cell.beside(:right)).left == seams.right - grid.bleed()
  claim grid.printable(cell.beside(:bottom)).top == seams.bottom - grid.bleed()
}
