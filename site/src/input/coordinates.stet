// Line coordinates as text.
//
// A row with several x,y pairs is a stroke. Rows with one pair each, as from a spreadsheet, join
// into a stroke that ends at a blank row. A row that begins with "protect" has two opposite corners
// of a protected area. Anything after a # is a comment. A comma separates numbers, unless the
// student says that it's a decimal point, which the text alone can't tell us.
import /site/src/rules/drawing { Drawing, Stroke, Zone }
import /site/src/rules/geometry { Rect }
import ./outline { Outline, Unreadable, drawing_with, fitted }
import ./vector { Vector }

const punctuation = [";", "(", ")", "[", "]"]

// What the student has said about how the coordinates are written.
pub data Notation { is_y_up: Bool = false, has_decimal_commas: Bool = false }

pub fn read(text: Str, notation: Notation = Notation {}) -> Drawing fails Unreadable {
  (lines, areas) = lines_and_areas(text, notation)
  flip = Vector { x: 1.0, y: if notation.is_y_up { -1.0 } else { 1.0 } }

  // The areas are fitted along with the lines, so that they stay over the same part of the drawing.
  placed = fitted((lines + areas).map(outline => outline.map(place => place * flip)))
  drawing_with(placed[..lines.size], zones: placed[lines.size..].map(zone_across))
}

// An area that has no width or height is given the least that there is.
fn zone_across(diagonal: Stroke) -> Zone {
  box = Rect.between(diagonal.points[0], diagonal.points[diagonal.points.size - 1])
  Rect { ..box, right: max(box.right, box.left + 1), bottom: max(box.bottom, box.top + 1) }
}

// An area is the line between its two corners.
fn lines_and_areas(text: Str, notation: Notation) -> (List<Outline>, List<Outline>)
    fails Unreadable {
  var lines = List<Outline>(), column = List<Vector>(), areas = List<Numbers>()

  // Some spreadsheets end a row with a carriage return alone.
  for index, row in text.replace("\r\n", "\n").replace("\r", "\n").lines() {
    match Row.of(row, index + 1, notation) {
      :remark => {}
      :area(numbers) => areas.push(numbers)
      :points(numbers) => {
        pairs = numbers.pairs()
        if pairs.size == 1 {
          column.push(pairs[0])
        } else {
          lines.push(replace(edit column, []))
          lines.push(pairs)
        }
      }
    }
  }

  lines.push(column)
  lines.retain(outline => not outline.is_empty())

  // A mistake in the lines, or a lack of them, is told before any mistake in an area.
  if lines.is_empty() { return ([], []) }
  corners = areas.map(numbers => numbers.corners())
  (lines, corners)
}

// A remark is a comment or a heading. A blank row has no points.
type Row = remark | area(Numbers) | points(Numbers)

// A row's numbers as text, in which any comma that's left is a decimal point.
data Numbers { text: Text, line_number: Int }

fn Row.of(row: Str, line_number: Int, notation: Notation) -> Row {
  if row.trim().starts_with("#") or (line_number == 1 and is_heading(row)) { return :remark }
  if row.trim().lower_ascii().strip_prefix("protect") is some(rest) {
    return :area(Numbers { text: notation.numbers_in(rest), line_number })
  }

  :points(Numbers { text: notation.numbers_in(row), line_number })
}

fn is_heading(row: Str) -> Bool { words_in(row.lower_ascii().replace(",", " ")) == ["x", "y"] }

fn Notation.numbers_in(self, row: Str) -> Text {
  before_comment = row.cut('#').0
  if @has_decimal_commas { before_comment } else { before_comment.replace(",", " ") }
}

fn words_in(take text: Text) -> List<Text> {
  for mark in punctuation { text = text.replace(mark, " ") }
  text.words().list().map(word => "{word}")
}

fn Numbers.pairs(self) -> List<Vector> fails Unreadable {
  numbers = words_in(@text).map(word => {
    word.replace(",", ".").to_float() else fail Unreadable {
      reason: "Line {@line_number}: “{word.first_bytes(20)}” isn't a number.",
    }
  })

  if numbers.size % 2 == 1 {
    fail Unreadable { reason: "Line {@line_number} has an x with no y." }
  }

  List.filled_by(numbers.size / 2, i => Vector { x: numbers[2 * i], y: numbers[2 * i + 1] })
}

fn Numbers.corners(self) -> Outline fails Unreadable {
  corners = @pairs()
  if corners.size != 2 {
    fail Unreadable { reason: "Line {@line_number}: a protected area needs two opposite corners." }
  }

  corners
}

// A dot's pair is written twice, or it would be read as part of a column.
pub fn write(drawing: Drawing) -> Text {
  rows = drawing.strokes.map(stroke => {
    pairs = stroke.points.map(point => "{point.x},{point.y}")
    if pairs.size == 1 { "{pairs[0]} {pairs[0]}" } else { pairs.join(" ") }
  })

  areas = drawing.zones.map(zone => "protect {zone.left},{zone.top} {zone.right},{zone.bottom}")
  (rows + areas).join("\n")
}
