import /site/src/rules/drawing { Zone, most_zones }
import /site/src/rules/fixtures { drawing_of }
import /site/src/rules/geometry { Point, Rect }

fn numbers(text: Str) -> List<List<(F64, F64)>> {
  lines_and_areas(text, Notation {}).0.map(outline => outline.map(place => (place.x, place.y)))
}

const y_up = Notation { is_y_up: true }

test "each row of pairs is a stroke" {
  expect numbers("0,0 4,0 4,3\n(1.5, -2) (1e1, 2)  # a comment")
    == [[(0.0, 0.0), (4.0, 0.0), (4.0, 3.0)], [(1.5, -2.0), (10.0, 2.0)]]
}

test "a spreadsheet's columns are a stroke, up to a blank row" {
  expect numbers("X\tY\r\n0\t0\r\n# still the same\r\n4\t0\r\n\r\n1\t1\r\n2\t2\r\n5,5 6,6")
    == [[(0.0, 0.0), (4.0, 0.0)], [(1.0, 1.0), (2.0, 2.0)], [(5.0, 5.0), (6.0, 6.0)]]
}

test "lines are centred on the board in their own proportions, either way up" {
  expect read("0,0 4,0 4,1") == drawing_of([[(6000, 31_500), (114_000, 31_500), (114_000, 58_500)]])
  expect read("0,0 4,0 4,1", y_up)
    == drawing_of([[(6000, 58_500), (114_000, 58_500), (114_000, 31_500)]])
}

test "a protected area stays over its part of the lines, either way up" {
  text = "0,0\n Protect (3, 1) (1, 0.5)  # the eye\n4,0\n4,1"
  expect read(text).strokes == read("0,0 4,0 4,1").strokes
  expect read(text).zones == [Rect { left: 33_000, top: 45_000, right: 87_000, bottom: 58_500 }]
  expect read(text, y_up).zones
    == [Rect { left: 33_000, top: 31_500, right: 87_000, bottom: 45_000 }]
}

test "a protected area can be as small as a point, even in the far corner" {
  expect read("0,0 4,3\nprotect 4,3 4,3").zones
    == [Rect { left: 114_000, top: 85_500, right: 114_001, bottom: 85_501 }]
}

fn reason(text: Str) -> Text {
  _ = read(text) catch e { return e.reason }
  "none"
}

test "a mistake is explained" {
  expect reason("0,0 1,1\n2,2 3,oops") == "Line 2: “oops” isn't a number."
  expect reason("0,0 1,1\n\n2,2 3") == "Line 3 has an x with no y."
  expect reason(" \n# nothing") == "There are no lines in that."
  expect reason("protect 0,0 1,1") == "There are no lines in that."
  expect reason("0,0 1,1\nprotect 0,0") == "Line 2: a protected area needs two opposite corners."
  expect reason("0,0 1,1" + "\nprotect 0,0 1,1".repeat(200)) == "none"
  expect reason("0,0 1,1" + "\nprotect 0,0 1,1".repeat(201))
    == "That has 201 protected areas, and a drawing can have 200."
  expect reason("5,5 5,5") == "Those points are all in the same place."
  expect reason("0,0 1e300,1") == "Some of those numbers are too large."
  expect reason("0,0 1,1\n".repeat(15_001))
    == "That has 30,002 points, and a drawing can have 30,000."
}

test "a mistake in the lines, or a lack of them, is given before one in a protected area" {
  expect reason("protect 1,1\n0,0 9,9\noops,1") == "Line 3: “oops” isn't a number."
  expect reason("protect 1,1\n0,0 9,9") == "Line 1: a protected area needs two opposite corners."
  expect reason("protect oops") == "There are no lines in that."
}

test "only the first row can be a heading" {
  expect reason("# mine\nx,y\n0,0 9,9") == "Line 2: “x” isn't a number."
}

test "what's written reads back, and dots stay apart" {
  drawing = drawing_of([[(6000, 40_000), (114_000, 50_000)], [(7000, 45_000)], [(8000, 45_000)]])
  expect read(write(drawing)).strokes.map(stroke => stroke.points.last())
    == drawing.strokes.map(stroke => stroke.points.last())
}

// The part of the board that coordinates are fitted to.
type Across = Int where 6000 <= it <= 114_000
type Down = Int where 4500 <= it <= 85_500
type Places = List<(Across, Down)> where 1 <= it.size <= 4
type Boxes = List<(Across, Down, Across, Down)> where it.size <= most_zones

test "any drawing that fills the board reads back just as it was written" (
  strokes: List<Places>,
  boxes: Boxes,
) {
  var lines: List<List<(Int, Int)>> = [[(6000, 4500), (114_000, 85_500)]]
  for places in strokes {
    var line = places.map(((x, y)) => (Int(x), Int(y)))
    line.dedup()
    lines.push(line)
  }

  zones = boxes.filter_map(
    ((a, b, c, d)) => Zone.of(Rect.between(Point { x: a, y: b }, Point { x: c, y: d }))
  )
  drawing = Drawing { ..drawing_of(lines), zones }
  expect read(write(drawing)) == drawing
}

test "a stippled drawing that fits the board can be opened once it's saved" {
  dots = drawing_of(List.filled_by(15_001, i => [(7 * i, i % 9 * 1000)]))
  expect reason(write(dots)) == "none"
}

table Layout | open: Str | between: Str | close: Str {
  tabs       | ""        | "\t"         | ""
  semicolons | ""        | ";"          | ""
  spaces     | " "       | "  "         | " # 1,5 cm, or so"
  round      | "("       | ")("         | ")"
  square     | "["       | "; "         | "]"
}

type Hundredths = Int where -5000 <= it <= 5000
data Number { value: Hundredths, form: Form }
type Form = whole | with_mark | with_point | with_exponent
data Pair { x: Number, y: Number }
type Entry = blank | point(Pair) | line(Pair, Pair) | area(Pair, Pair)

fn Number.written(self, mark: Str) -> Text {
  decimal = (F64(@value) / 100.0).to_fixed(2)
  match @form {
    :whole => "{@value / 100}"
    :with_mark => decimal.replace(".", mark)
    :with_point => decimal
    :with_exponent => decimal.replace(".", mark) + "E-01"
  }
}

fn Layout.written(self, pairs: [Pair], mark: Str) -> Text {
  cells = pairs.flat_map(pair => [pair.x.written(mark), pair.y.written(mark)])
  "{@open}{cells.join(@between)}{@close}"
}

fn sheet_of(rows: [Entry], layout: Layout, mark: Str) -> Text {
  rows
    .map(row => match row {
      :blank => ""
      :point(pair) => layout.written([pair], mark)
      :line(from, to) => layout.written([from, to], mark)
      :area(from, to) => "protect " + layout.written([from, to], mark)
    })
    .join("\n")
}

test "decimal commas give just the drawing that decimal points do" (
  rows: List<Entry>,
  layout: Layout,
  is_y_up: Bool,
) {
  heading = each("", "X;Y\n", "x,y\n")
  commas = Notation { is_y_up, has_decimal_commas: true }
  with_commas = heading + sheet_of(rows, layout, ",")
  expected = read(heading + sheet_of(rows, layout, "."), Notation { is_y_up }) catch problem {
    expect read(with_commas, commas) fails Unreadable { reason: problem.reason }

    return
  }

  expect read(with_commas, commas) == expected
}

table Ending | text: Str {
  feed       | "\n"
  carriage   | "\r"
  both       | "\r\n"
}

type Reading = drawn(Drawing) | refused(Text)

fn reading_of(text: Str) -> Reading {
  :drawn(read(text) catch problem { return :refused(problem.reason) })
}

test "how the rows end changes neither the drawing, nor the line that a refusal gives" (
  rows: List<(Entry, Ending)>,
  layout: Layout,
  first_ending: Ending,
) {
  first = each("", "x,y", "# 1,1", "0,0 9,9")
  last = each("", "5,5", "oops,1", "7", "protect 1,1")
  var plain = "{first}\n", mixed = first + first_ending.text
  for (row, ending) in rows {
    text = sheet_of([row], layout, ".")
    plain.add("{text}\n")
    mixed.add(text)

    // Straight after a carriage return, a line feed is the rest of that ending.
    mixed.add(if mixed.ends_with("\r") and ending == :feed { "\r" } else { ending.text })
  }

  expect reading_of(mixed + last) == reading_of(plain + last)
}

test "with decimal commas, a number that has two marks is refused as it was written" {
  number = "1{each(",", ".")}{each("234", "")}{each(",", ".")}{each("5", "")}"
  row = each("{number};2", "protect 0;0 1;{number}")
  expect read("0;0 9;9\n{row}", Notation { has_decimal_commas: true }) fails Unreadable {
    reason: "Line 2: “{number}” isn't a number.",
  }
}

test "no text is a crash" (text: Text, notation: Notation) {
  _ = read(text, notation) catch _ { return }
}
