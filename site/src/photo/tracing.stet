// From a picture and its controls to a drawing, or the reason that there's none.
import /site/src/input/outline { Unreadable, fitted }
import /site/src/input/reading { Outcome, Reading }
import /site/src/rules/drawing { Drawing, most_points }
import ./frame { Flaw, Frame, PageShape }
import ./ink { Contrast, Specks, ink_in, remove_specks }
import ./lines { lines_in }
import ./nearness { Line, in_pixels, is_near_ink, leeway }
import ./picture { Picture }

pub data Controls {
  frame: Frame,
  shape: PageShape = :as_seen,
  contrast: Contrast = 25,
  specks: Specks = 6,
}

pub type Obstacle = flawed(Flaw) | no_lines | too_many_points | no_tracer

pub fn trace_picture(picture: Picture, controls: Controls) -> Reading {
  claim if result.outcome is :found(drawing) {
    controls.frame.flaw() is none and drawing.point_count() <= most_points
  }

  if controls.frame.flaw() is some(flaw) { return Reading { outcome: refusal(:flawed(flaw)) } }

  (lines, speck_count) = lines_of(picture, controls)
  Reading { outcome: outcome_of(lines, controls), left_out: :specks(speck_count) }
}

// The lines before they're straightened, and how many specks were left out.
fn lines_of(picture: Picture, controls: Controls) -> (List<Line>, Int) {
  claim every line in result.0 {
    is_near_ink(line, ink_in(picture, controls.frame, controls.contrast), leeway)
  }

  var ink = ink_in(picture, controls.frame, controls.contrast)
  speck_count = remove_specks(edit ink, controls.specks)
  (lines_in(ink), speck_count)
}

fn outcome_of(lines: [Line], controls: Controls) -> Outcome {
  claim if result is :found(drawing) { drawing.point_count() <= most_points }

  outlines = lines.map(line => controls.frame.straightened(in_pixels(line), controls.shape))

  // One dot by itself can't be enlarged, so it's no line.
  drawing = Drawing { strokes: fitted(outlines) catch Unreadable(_) { return refusal(:no_lines) } }
  if drawing.point_count() > most_points { refusal(:too_many_points) } else { :found(drawing) }
}

pub fn refusal(obstacle: Obstacle) -> Outcome { :refused(obstacle.advice()) }

fn Obstacle.advice(self) -> Text {
  match self {
    :flawed(flaw) => "The frame is {flaw.name}. Put each corner on its own corner of the page."
    :no_lines => "No lines were found. Try lowering Contrast or Specks, or widening the frame."
    :too_many_points => "That has more than {most_points.with_commas()} points. Try raising Contrast or Specks, or tightening the frame."
    :no_tracer =>
      "The tracer couldn't be loaded. Check your connection, and open the picture again."
  }
}
