import ./fixtures { is_one_piece, poster_of }
import ./units { mm }

fn places(cells: [Cell]) -> List<(Int, Int)> { cells.map(cell => (cell.row, cell.column)) }

test "a frame leaves out the sheet in its middle, and numbers the rest in reading order" {
  poster = poster_of([[(0, 0), (500, 0), (500, 700), (0, 700), (0, 0)]])
  expect places(poster.sheets) == [(0, 0), (0, 1), (0, 2), (1, 0), (1, 2), (2, 0), (2, 1), (2, 2)]
  expect poster.skipped_count() == 1 and poster.blanks.is_empty()
  expect poster.number_of(Cell { row: 1, column: 2 }) == 5
  expect poster.number_of(Cell { row: 1, column: 1 }) is none
}

test "a long diagonal keeps just the sheets that it crosses" {
  poster = poster_of([[(0, 0), (500, 800)]])
  expect places(poster.sheets) == [(0, 0), (1, 0), (1, 1), (2, 1), (2, 2)]
}

test "two dots are joined by the blank between them" {
  poster = poster_of([[(0, 0)], [(500, 0)]])
  expect poster.sheets.size == 3 and places(poster.blanks) == [(0, 1)]
}

test "a sheet is kept for ink that only the thickness of the pen puts on it" {
  expect poster_of([[(0, 0), (300, 0)], [(192, 0), (192, 400)]]).sheets.size == 3
  expect poster_of([[(0, 0), (300, 0)], [(194, 0), (194, 400)]]).sheets.size == 4
}

type Millimetres = Int where 0 <= it <= 1500

test "every place along every line is on a printed sheet" (
  lines: List<((Millimetres, Millimetres), (Millimetres, Millimetres))>,
  x: Millimetres,
  y: Millimetres,
) {
  var strokes: List<List<(Int, Int)>> = [[(0, 0), (60, 0)]]
  for (from, to) in lines { strokes.push([(from.0, from.1), (to.0, to.1)]) }
  poster = poster_of(strokes, shift: Point { x: x * mm, y: y * mm })
  for line in poster.artwork.segments {
    run = line.to.minus(line.from)
    for step in 0..=20 {
      point = line.from.plus(Point { x: run.x * step / 20, y: run.y * step / 20 })
      expect poster.sheets.any(cell => poster.grid.printable(cell).has(point))
    }
  }
}

fn at(row: Int, column: Int) -> Cell { Cell { row, column } }

// A dot in each top corner of 3 by 3 sheets, and one at the bottom left. Two blanks join them.
const dots = poster_of([[(0, 0)], [(500, 0)], [(0, 700)]])

test "a sheet is added in reading order, but not where it would meet only a corner" {
  expect places(dots.sheets) == [(0, 0), (0, 1), (0, 2), (1, 0), (2, 0)]
  added = dots.adding(at(1, 2))
  expect places(added.blanks) == [(0, 1), (1, 0), (1, 2)] and added.number_of(at(2, 0)) == 6
  expect added.is_by_hand and not dots.is_by_hand
  expect poster_of([[(0, 0), (500, 800)]]).adding(at(0, 2)) fails Refusal.detached
}

test "a bridge can be skipped only once there's another" {
  expect dots.skipping(at(0, 1)) fails Refusal.would_split
  moved = dots.adding(at(1, 1)).adding(at(1, 2)).skipping(at(0, 1))
  expect places(moved.blanks) == [(1, 0), (1, 1), (1, 2)]
  expect moved.skipping(at(1, 1)) fails Refusal.would_split
}

test "a blank isn't skipped if that would leave another blank loose" {
  poster = poster_of([[(0, 0), (500, 800)]]).adding(at(0, 1)).adding(at(0, 2))
  expect poster.skipping(at(0, 1)) fails Refusal.would_split
}

test "a sheet with drawing on it isn't skipped, even if it's the only one" {
  expect dots.skipping(at(0, 2)) fails Refusal.has_drawing
  expect poster_of([[(0, 0), (60, 0)]]).skipping(at(0, 0)) fails Refusal.has_drawing
}

test "blanks that don't fit a poster leave it as it is" {
  expect dots.with_blanks([at(1, 0)]) == dots
  for stray in [at(0, 0), at(2, 2), at(0, 3), at(-1, 0), at(Int.max_value(), Int.min_value())] {
    expect dots.with_blanks(dots.blanks + [stray]) == dots
  }
}

test "saved blanks can be in any order, and one that's repeated is printed once" {
  expect dots.with_blanks([at(1, 1), at(1, 0), at(0, 1), at(1, 1)]).sheets
    == dots.adding(at(1, 1)).sheets
}

type Index = Int where 0 <= it <= 3
type Choice = add(Index, Index) | skip(Index, Index)

test "choices change a poster as they do a plain list of sheets, or are refused for a reason" (
  more: List<(Index, Index)>,
  choices: List<Choice>,
) {
  // There's a dot well inside each of these cells.
  inked = [at(0, 0), at(3, 3)] + more.map(((row, column)) => at(row, column))
  planned = poster_of(inked.map(cell => [(cell.column * 210, cell.row * 300)]))
  var poster = copy planned, model = copy planned.sheets
  for choice in choices {
    var refusal: Refusal? = none
    wanted = match choice {
      :add(row, column) => model.filter(cell => cell != at(row, column)) + [at(row, column)]
      :skip(row, column) => model.filter(cell => cell != at(row, column))
    }

    poster = match choice {
      :add(row, column) => poster.adding(at(row, column))
      :skip(row, column) => poster.skipping(at(row, column))
    } catch reason {
      refusal = reason
      copy poster
    }

    if not inked.all(cell => wanted.has(cell)) {
      expect refusal == :has_drawing
    } else if not is_one_piece(wanted) {
      expect refusal == if choice is :add(_, _) { :detached } else { :would_split }
    } else {
      expect refusal is none
      model = wanted.sorted()
    }

    expect poster.sheets == model and poster.blanks == model.filter(cell => not inked.has(cell))
    expect poster.grid == planned.grid

    restored = planned.with_blanks(poster.blanks)
    expect restored.sheets == model and restored.is_by_hand == (model != planned.sheets)
  }
}
