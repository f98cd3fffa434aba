// Short ways to write the values that the rules' tests start from.
import ./drawing { Drawing, Stroke }
import ./geometry { Point }

pub fn stroke(points: [(Int, Int)]) -> Stroke {
  Stroke { points: points.map(((x, y)) => Point { x, y }) }
}

pub fn drawing_of(strokes: List<List<(Int, Int)>>) -> Drawing {
  Drawing { strokes: strokes.map(points => stroke(points)) }
}
