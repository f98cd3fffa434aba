// Short ways to write the values that the rules' tests start from.
import ./drawing { Drawing, Stroke }
import ./geometry { Point, Rect }
import ./paper { Format, Margins }
import ./units { mm }

pub fn stroke(points: [(Int, Int)]) -> Stroke {
  Stroke { points: points.map(((x, y)) => Point { x, y }) }
}

pub fn drawing_of(strokes: List<List<(Int, Int)>>) -> Drawing {
  Drawing { strokes: strokes.map(points => stroke(points)) }
}

// With a 10 mm overlap, its tiles are 190 by 277 mm.
pub const upright_a4 = Format {
  paper: :a4,
  orientation: :portrait,
  printer_margins: Margins.all(5 * mm),
}

pub fn in_mm(left: Int, top: Int, right: Int, bottom: Int) -> Rect {
  Rect { left: left * mm, top: top * mm, right: right * mm, bottom: bottom * mm }
}
