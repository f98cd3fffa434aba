// Line coordinates as text.
//
// A row with several x,y pairs is a stroke. Rows with one pair each, as from a spreadsheet, join
// into a stroke that ends at a blank row. Anything after a # is a comment.
import /site/src/rules/drawing { Drawing }
import ./outline { Outline, Unreadable, drawing_with, fitted }
import ./vector { Vector }

const punctuation = [",", ";", "(", ")", "[", "]"]

pub fn read(text: Str, is_y_up: Bool) -> Drawing fails Unreadable {
  flip = Vector { x: 1.0, y: if is_y_up { -1.0 } else { 1.0 } }
  drawing_with(fitted(outlines(text).map(outline => outline.map(place => place * flip))))
}

fn outlines(text: Str) -> List<Outline> fails Unreadable {
  var found = List<Outline>(), column = List<Vector>()
  for index, row in text.lines() {
    if row.trim().starts_with("#") or (index == 0 and is_heading(row)) { continue }
    pairs = pairs_in(row.cut('#').0, index + 1)
    if pairs.size == 1 {
      column.push(pairs[0])
    } else {
      found.push(replace(edit column, []))
      found.push(pairs)
    }
  }

  found.push(column)
  found.filter(outline => not outline.is_empty())
}

fn is_heading(row: Str) -> Bool { words_in(row.lower_ascii()) == ["x", "y"] }

fn words_in(row: Str) -> List<Text> {
  var spaced: Text = row
  for mark in punctuation { spaced = spaced.replace(mark, " ") }
  spaced.words().list().map(word => "{word}")
}

fn pairs_in(row: Str, line_number: Int) -> List<Vector> fails Unreadable {
  numbers = words_in(row).map(word => {
    word.to_float() else fail Unreadable {
      reason: "Line {line_number}: “{word.first_bytes(20)}” isn't a number.",
    }
  })

  if numbers.size % 2 == 1 {
    fail Unreadable { reason: "Line {line_number} has an x with no y." }
  }

  List.filled_by(numbers.size / 2, i => Vector { x: numbers[2 * i], y: numbers[2 * i + 1] })
}

// A dot's pair is written twice, or it would be read as part of a column.
pub fn write(drawing: Drawing) -> Text {
  rows = drawing.strokes.map(stroke => {
    pairs = stroke.points.map(point => "{point.x},{point.y}")
    if pairs.size == 1 { "{pairs[0]} {pairs[0]}" } else { pairs.join(" ") }
  })

  rows.join("\n")
}
