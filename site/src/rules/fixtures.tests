// Short ways to write the values that the rules' tests start from.
import ./artwork { Artwork, enlarge }
import ./cell { Cell }
import ./drawing { Drawing, Stroke, bounds_of }
import ./geometry { Point, Rect }
import ./grid { Grid }
import ./poster { Poster }
import ./paper { Format, Margins }
import ./units { mm }

pub fn stroke(points: [(Int, Int)]) -> Stroke {
  Stroke { points: points.map(((x, y)) => Point { x, y }) }
}

pub fn drawing_of(strokes: List<List<(Int, Int)>>) -> Drawing {
  Drawing { strokes: strokes.map(points => stroke(points)) }
}

// With a 10 mm overlap, its tiles are 190 by 277 mm.
pub const upright_a4 = Format {
  paper: :a4,
  orientation: :portrait,
  printer_margins: Margins.all(5 * mm),
}

pub fn in_mm(left: Int, top: Int, right: Int, bottom: Int) -> Rect {
  Rect { left: left * mm, top: top * mm, right: right * mm, bottom: bottom * mm }
}

// Each unit of the drawing becomes a millimetre. The pen is 2 mm, so the ink begins 1 mm sooner.
pub fn artwork_in_mm(drawing: Drawing) -> Artwork {
  crop = bounds_of(drawing.segments()) else panic("the drawing is empty")
  enlarge(drawing, :wide(crop.width() * mm), 2 * mm) catch e { panic("it's {e.name}") }
}

// With no shift, its seams are at 195 mm, 385 mm and so on across, and 282 mm, 559 mm and so on
// down.
pub fn poster_of(strokes: List<List<(Int, Int)>>, shift: Point = Point { x: 0, y: 0 }) -> Poster {
  artwork = artwork_in_mm(drawing_of(strokes))
  Poster(artwork, Grid(artwork.area, upright_a4, 10 * mm, shift))
}

// A slow and plain test of whether sheets are in one piece.
pub fn is_one_piece(cells: [Cell]) -> Bool {
  var reached: List<Cell> = [cells[0]]
  for _ in cells {
    reached = cells.filter(cell => reached.any(other => cell.steps_to(other) <= 1))
  }

  reached.size == cells.size
}
