// What a press, a drag and a release do to a drawing, with each tool.
import /site/src/rules/drawing { Drawing, Stroke, Zone, board }
import /site/src/rules/geometry { Point, Rect }
import ./curves { ellipse, simplified }
import ./outline { Outline, stroke_through }
import ./vector { Vector }

pub table Tool | label: Str | hint: Str {
  pen          | "Pen"      | "Draw inside the dotted frame, and sheets of paper slide in underneath."
  line         | "Line"     | "Drag from one end of a straight line to the other."
  oval         | "Oval"     | "Drag from one corner of an oval to the other."
  eraser       | "Eraser"   | "Rub a line to remove all of it. Rub a protected area's edge to remove that."
  protect      | "Protect"  | "Drag a box round anything that seams should avoid. Click a box to remove it."
}

// These are in the board's units, of which about 140 make a pixel.
const hand_tremor = 200.0
const eraser_reach = 900
const smallest_zone = 1000
const unseen_error = 8.0

pub type Gesture { pub readonly tool: Tool, is_mirrored: Bool, start: Vector, since: List<Vector> }

pub fn Gesture.new(tool: Tool, is_mirrored: Bool, start: Vector) -> Gesture {
  Gesture { tool, is_mirrored, start: on_board(start), since: [] }
}

fn on_board(place: Vector) -> Vector { Vector.of(board.nearest_to(place.rounded())) }

pub fn Gesture.move_to(edit self, place: Vector) {
  if (on_board(place) - @end()).length() >= hand_tremor { @since.push(on_board(place)) }
}

fn Gesture.end(self) -> Vector { @since.last() else @start }

// The lines and areas that the gesture has made so far.
pub fn Gesture.additions(self) -> Drawing {
  outlines: List<Outline> = match @tool {
    :pen => [smoothed(smoothed([@start] + @since))]
    :line if not @since.is_empty() => [[@start, @end()]]
    :oval if not @since.is_empty() => [ellipse((@start + @end()) / 2.0, (@end() - @start) / 2.0)]
    else => []
  }

  boxes = if @tool == :protect { @with_mirror([[@start, @end()]]) } else { [] }
  Drawing {
    strokes: @with_mirror(outlines)
      .map(outline => stroke_through(simplified(outline, unseen_error))),
    zones: boxes.filter_map(corners => zone_between(corners[0], corners[1])),
  }
}

fn Gesture.with_mirror(self, outlines: List<Outline>) -> List<Outline> {
  if not @is_mirrored { return outlines }
  outlines + outlines.map(outline => outline.map(place => Vector {
    ..place,
    x: F64(board.right) - place.x,
  }))
}

fn zone_between(a: Vector, b: Vector) -> Zone? {
  box = Rect.between(a.rounded(), b.rounded())
  if min(box.width(), box.height()) < smallest_zone { none } else { Zone.of(box) }
}

// Cuts every corner, which takes the pixel steps out of a line that was drawn by hand.
fn smoothed(outline: [Vector]) -> Outline {
  if outline.size < 3 { return outline }
  var smooth: Outline = [outline[0]]
  for i in 1..outline.size {
    run = outline[i] - outline[i - 1]
    smooth.extend([outline[i - 1] + run * 0.25, outline[i - 1] + run * 0.75])
  }

  smooth + [outline[outline.size - 1]]
}

// Removes what the eraser has met in its latest move. A quick move can be long, so it's retraced.
pub fn Gesture.erase(self, edit drawing: Drawing) {
  from = if @since.size < 2 { @start } else { @since[@since.size - 2] }
  steps = ((@end() - from).length() / F64(eraser_reach)).to_int_clamped() + 1
  trail = List.filled_by(steps + 1, i => from + (@end() - from) * (F64(i) / F64(steps)))
  for place in @with_mirror([trail]).flat_map(places => places) {
    rubber = place.rounded().square(eraser_reach)
    drawing.strokes.retain(stroke => not stroke.segments().any(line => line.touches(rubber)))
    drawing.zones.retain(zone => not zone.overlaps(rubber) or zone.holds(rubber))
  }
}

pub fn Gesture.finish(self, edit drawing: Drawing) {
  if @tool == :protect and @since.is_empty() {
    for places in @with_mirror([[@start]]) {
      drawing.zones.retain(zone => not zone.has(places[0].rounded()))
    }
  }

  Drawing { strokes, zones } = @additions()
  drawing.strokes.extend(strokes)
  drawing.zones.extend(zones)
}
