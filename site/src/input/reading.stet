// What comes of reading text or tracing a picture: a drawing or why not, and what was left out.
import /site/src/rules/drawing { Drawing }
import ./coordinates { Notation }
import ./outline { Unreadable }
import ./svg { Imported }

pub data Reading { outcome: Outcome, left_out: LeftOut = :nothing }

// A reason is in words for the student.
pub type Outcome = found(Drawing) | refused(reason: Text)

// An SVG can have items that can't be traced, and a picture can have specks.
pub type LeftOut = nothing | items(Int) | specks(Int)

pub fn is_svg(text: Str) -> Bool { text.trim().starts_with("<") }

// Blank text has no reading, since it isn't a mistake.
pub fn Reading.of_text(text: Str, notation: Notation) -> Reading? {
  if text.is_blank() { return none }
  {
    if is_svg(text) {
      Imported { drawing, left_out } = svg.read(text)
      Reading { outcome: :found(drawing), left_out: :items(left_out) }
    } else {
      Reading { outcome: :found(coordinates.read(text, notation)) }
    }
  } catch Unreadable(problem) {
    Reading { outcome: :refused(problem.reason) }
  }
}
