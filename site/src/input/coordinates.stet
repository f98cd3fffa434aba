// Line coordinates as text.
//
// A row with several x,y pairs is a stroke. Rows with one pair each, as from a spreadsheet, join
// into a stroke that ends at a blank row. A row that begins with "protect" has two opposite corners
// of a protected area. Anything after a # is a comment. A comma separates numbers, unless the
// student says that it's a decimal point, which the text alone can't tell us.
import /site/src/rules/drawing { Drawing, Stroke, Zone }
import /site/src/rules/geometry { Rect }
import ./outline { Outline, Unreadable, drawing_with, fitted }
import ./vector { Vector }

const punctuation = [";", "(", ")", "[", "]"]

pub fn read(text: Str, is_y_up: Bool, has_decimal_commas: Bool = false) -> Drawing
    fails Unreadable {
  flip = Vector { x: 1.0, y: if is_y_up { -1.0 } else { 1.0 } }

  // Some spreadsheets end a row with a carriage return alone.
  fed = text.replace("\r\n", "\n").replace("\r", "\n")
  lines = outlines(fed, has_decimal_commas)

  // The areas are fitted along with the lines, so that they stay over the same part of the drawing.
  areas = if lines.is_empty() { [] } else { area_corners(fed, has_decimal_commas) }
  placed = fitted((lines + areas).map(outline => outline.map(place => place * flip)))
  drawing_with(placed[..lines.size], zones: placed[lines.size..].map(zone_across))
}

// An area that has no width or height is given the least that there is.
fn zone_across(diagonal: Stroke) -> Zone {
  box = Rect.between(diagonal.points[0], diagonal.points[diagonal.points.size - 1])
  Rect { ..box, right: max(box.right, box.left + 1), bottom: max(box.bottom, box.top + 1) }
}

// The rest of a row that's a protected area.
fn after_protect(row: Str) -> Text? { "{try row.trim().lower_ascii().strip_prefix("protect")}" }

fn area_corners(text: Str, has_decimal_commas: Bool) -> List<Outline> fails Unreadable {
  var found = List<Outline>()
  for index, row in text.lines() {
    rest = after_protect(row) else continue
    corners = pairs_in(rest.cut('#').0, index + 1, has_decimal_commas)
    if corners.size != 2 {
      fail Unreadable { reason: "Line {index + 1}: a protected area needs two opposite corners." }
    }

    found.push(corners)
  }

  found
}

fn outlines(text: Str, has_decimal_commas: Bool) -> List<Outline> fails Unreadable {
  var found = List<Outline>(), column = List<Vector>()
  for index, row in text.lines() {
    if row.trim().starts_with("#") or (index == 0 and is_heading(row)) { continue }
    if after_protect(row) is not none { continue }
    pairs = pairs_in(row.cut('#').0, index + 1, has_decimal_commas)
    if pairs.size == 1 {
      column.push(pairs[0])
    } else {
      found.push(replace(edit column, []))
      found.push(pairs)
    }
  }

  found.push(column)
  found.filter(outline => not outline.is_empty())
}

fn is_heading(row: Str) -> Bool { words_in(row.lower_ascii(), false) == ["x", "y"] }

fn words_in(row: Str, keeps_commas: Bool) -> List<Text> {
  var spaced: Text = if keeps_commas { row } else { row.replace(",", " ") }
  for mark in punctuation { spaced = spaced.replace(mark, " ") }
  spaced.words().list().map(word => "{word}")
}

fn pairs_in(row: Str, line_number: Int, has_decimal_commas: Bool) -> List<Vector> fails Unreadable {
  numbers = words_in(row, has_decimal_commas).map(word => {
    word.replace(",", ".").to_float() else fail Unreadable {
      reason: "Line {line_number}: “{word.first_bytes(20)}” isn't a number.",
    }
  })

  if numbers.size % 2 == 1 {
    fail Unreadable { reason: "Line {line_number} has an x with no y." }
  }

  List.filled_by(numbers.size / 2, i => Vector { x: numbers[2 * i], y: numbers[2 * i + 1] })
}

// A dot's pair is written twice, or it would be read as part of a column.
pub fn write(drawing: Drawing) -> Text {
  rows = drawing.strokes.map(stroke => {
    pairs = stroke.points.map(point => "{point.x},{point.y}")
    if pairs.size == 1 { "{pairs[0]} {pairs[0]}" } else { pairs.join(" ") }
  })

  areas = drawing.zones.map(zone => "protect {zone.left},{zone.top} {zone.right},{zone.bottom}")
  (rows + areas).join("\n")
}
