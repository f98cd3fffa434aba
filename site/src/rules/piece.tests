import ./fixtures { in_mm, is_one_piece, upright_a4 }
import ./geometry { Point }
import ./units { mm }

type Index = Int where 0 <= it <= 6

const seven_by_seven = Grid(in_mm(0, 0, 1300, 1900), upright_a4, 10 * mm, Point { x: 0, y: 0 })

// Takes a picture with # for an inked sheet, and returns it with + for each blank that's kept.
fn with_bridges(picture: [Str]) -> List<Text> {
  inked =
    seven_by_seven.cells().filter(cell => picture.get(cell.row)?.bytes.get(cell.column) == '#')
  kept = join(inked, seven_by_seven).cells
  List.filled_by(
    picture.size,
    row => List
      .filled_by(picture[row].size, column => {
        cell = Cell { row, column }
        if inked.has(cell) { "#" } else if kept.has(cell) { "+" } else { "." }
      })
      .join(""),
  )
}

test "the blank middle of a ring is left out" {
  expect with_bridges(["###", "#.#", "###"]) == ["###", "#.#", "###"]
}

test "blanks are kept to reach an island" {
  expect with_bridges(["##..#", "#...."]) == ["##++#", "#...."]
}

test "sheets that meet only at a corner need a blank between them" {
  expect with_bridges(["#.", ".#"]) == ["#+", ".#"]
}

test "one blank can join several islands" {
  expect with_bridges([".#.", "#.#", ".#."]).join("").count("+") == 1
}

test "the sheets are in one piece, and every blank is needed" (
  first: (Index, Index),
  more: List<(Index, Index)>,
) {
  inked = seven_by_seven.cells().filter(cell => {
    (cell.row, cell.column) == first or more.has((cell.row, cell.column))
  })

  kept = join(inked, seven_by_seven).cells
  expect inked.all(cell => kept.has(cell)) and is_one_piece(kept)
  for blank in kept.filter(cell => not inked.has(cell)) {
    expect not is_one_piece(kept.filter(cell => cell != blank))
  }
}
