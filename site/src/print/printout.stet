// What's on a printed page. The PDF and the preview are both drawn from this, so they agree.
import /site/src/rules/geometry { Point, Rect, Segment }
import /site/src/rules/paper { Format }

// Everything is measured from the paper's top left corner, the way up that the sheet hangs. Later
// shapes cover earlier ones, and all are clipped to the printable area.
pub data Printout { format: Format, shapes: List<Shape> }

pub type Shape = lines(Strokes) | ring(Ring) | patch(Rect, Tone) | label(Label)

pub data Strokes { segments: List<Segment>, tone: Tone, weight: Int, is_dashed: Bool = false }
pub data Ring { middle: Point, radius: Int, tone: Tone, weight: Int }

// `at` is the start of the baseline. A label that's turned reads from bottom to top.
pub data Label { at: Point, text: Text, size: Int, tone: Tone, is_turned: Bool = false }

pub table Tone | red: Int | green: Int | blue: Int {
  ink          | 0        | 0          | 0
  sketch       | 150      | 150        | 156
  guide        | 38       | 116        | 166
  faint        | 150      | 198        | 226
  cut          | 208      | 58         | 34
  glue         | 255      | 230        | 154
  blank        | 226      | 238        | 232
  paper        | 255      | 255        | 255
}

pub const hairline = 200

// A dash is this many times as long as its line is thick, and so is the gap after it.
pub const dash_length = 4

pub fn line(
  from: Point,
  to: Point,
  tone: Tone,
  weight: Int = hairline,
  is_dashed: Bool = false,
) -> Shape {
  :lines(Strokes { segments: [Segment { from, to }], tone, weight, is_dashed })
}

pub fn text(x: Int, y: Int, words: Str, size: Int, tone: Tone = :ink) -> Shape {
  :label(Label { at: Point { x, y }, text: words, size, tone })
}
