import ./fixtures { poster_of }
import ./units { mm }

fn places(cells: [Cell]) -> List<(Int, Int)> { cells.map(cell => (cell.row, cell.column)) }

test "a frame leaves out the sheet in its middle, and numbers the rest in reading order" {
  poster = poster_of([[(0, 0), (500, 0), (500, 700), (0, 700), (0, 0)]])
  expect places(poster.sheets) == [(0, 0), (0, 1), (0, 2), (1, 0), (1, 2), (2, 0), (2, 1), (2, 2)]
  expect poster.skipped_count() == 1 and poster.blanks.is_empty()
  expect poster.number_of(Cell { row: 1, column: 2 }) == 5
  expect poster.number_of(Cell { row: 1, column: 1 }) is none
}

test "a long diagonal keeps just the sheets that it crosses" {
  poster = poster_of([[(0, 0), (500, 800)]])
  expect places(poster.sheets) == [(0, 0), (1, 0), (1, 1), (2, 1), (2, 2)]
}

test "two dots are joined by the blank between them" {
  poster = poster_of([[(0, 0)], [(500, 0)]])
  expect poster.sheets.size == 3 and places(poster.blanks) == [(0, 1)]
}

test "a sheet is kept for ink that only the thickness of the pen puts on it" {
  expect poster_of([[(0, 0), (300, 0)], [(192, 0), (192, 400)]]).sheets.size == 3
  expect poster_of([[(0, 0), (300, 0)], [(194, 0), (194, 400)]]).sheets.size == 4
}

type Millimetres = Int where 0 <= it <= 1500

test "every place along every line is on a printed sheet" (
  lines: List<((Millimetres, Millimetres), (Millimetres, Millimetres))>,
  x: Millimetres,
  y: Millimetres,
) {
  var strokes: List<List<(Int, Int)>> = [[(0, 0), (60, 0)]]
  for (from, to) in lines { strokes.push([(from.0, from.1), (to.0, to.1)]) }
  poster = poster_of(strokes, shift: Point { x: x * mm, y: y * mm })
  for line in poster.artwork.segments {
    run = line.to.minus(line.from)
    for step in 0..=20 {
      point = line.from.plus(Point { x: run.x * step / 20, y: run.y * step / 20 })
      expect poster.sheets.any(cell => poster.grid.printable(cell).has(point))
    }
  }
}
