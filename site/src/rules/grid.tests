import ./fixtures { in_mm, upright_a4 }
import ./paper { Margins }
import ./units { mm }

fn grid_over(width: Int, height: Int, shift: Int = 0) -> Grid {
  Grid(in_mm(0, 0, width, height), upright_a4, 10 * mm, Point { x: shift * mm, y: 0 })
}

test "artwork that just fits the printable area takes one sheet" {
  expect grid_over(200, 287).cells().size == 1
  expect grid_over(201, 287).cells().size == 2
  expect grid_over(201, 288).cells().size == 4
}

test "neighbours share the overlap, and their seam is in the middle of it" {
  grid = grid_over(500, 100, shift: 20)
  expect grid.across.seams() == [175 * mm, 365 * mm]
  expect grid.printable(Cell { row: 0, column: 0 }) == in_mm(-20, 0, 180, 287)
  expect grid.printable(Cell { row: 0, column: 1 }) == in_mm(170, 0, 370, 287)
  expect grid.tile(Cell { row: 0, column: 1 }) == in_mm(175, 0, 365, 287)
  expect grid.corner(Cell { row: 0, column: 1 }) == Point { x: 165 * mm, y: -5 * mm }
}

test "sliding by a whole sheet, either way, gives the same grid" {
  expect grid_over(500, 100, shift: 210) == grid_over(500, 100, shift: 20)
  expect grid_over(500, 100, shift: -170) == grid_over(500, 100, shift: 20)
}

test "centring shares the spare paper between the two ends" {
  expect grid_over(500, 100).across.centring_shift() == 40 * mm
}

test "the printer's margins turn with a landscape sheet" {
  printer_margins = Margins { left: 1 * mm, top: 2 * mm, right: 3 * mm, bottom: 14 * mm }
  upright = Format { ..upright_a4, printer_margins }
  expect upright.printable() == in_mm(1, 2, 207, 283)
  expect Format { ..upright, orientation: :landscape }.printable() == in_mm(2, 3, 283, 209)
}
