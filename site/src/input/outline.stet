// Lines from outside, in any units, and how they get onto the board.
import /site/src/rules/drawing { Drawing, Stroke, Zone, board, most_points, most_zones }
import ./vector { Vector }

pub type Outline = List<Vector>

// Why some text isn't a drawing, in words for the student.
pub data Unreadable { reason: Text }

// A few bytes of SVG can be a curve of many places, so reading stops before memory runs out.
pub fn check_room(places: Int) fails Unreadable {
  if places > 1_000_000 {
    fail Unreadable { reason: "That SVG has too many curves to trace." }
  }
}

const share_of_board = 0.9

// Moves and scales outlines to the middle of the board, keeping their proportions.
pub fn fitted(outlines: [Outline]) -> List<Stroke> fails Unreadable {
  places = outlines.flat_map(outline => outline)
  if places.is_empty() { fail Unreadable { reason: "There are no lines in that." } }
  if not places.all(place => place.x.abs() < 1e12 and place.y.abs() < 1e12) {
    fail Unreadable { reason: "Some of those numbers are too large." }
  }

  var low = copy places[0], high = copy places[0]
  for place in places {
    low = Vector { x: min(low.x, place.x), y: min(low.y, place.y) }
    high = Vector { x: max(high.x, place.x), y: max(high.y, place.y) }
  }

  filled = (high - low) / (Vector.of(board.bottom_right()) * share_of_board)
  shrink = max(filled.x, filled.y)
  if shrink < 1e-18 {
    fail Unreadable { reason: "Those points are all in the same place." }
  }

  outlines.filter(outline => not outline.is_empty()).map(outline => {
    stroke_through(
      outline.map(place => (place - (low + high) / 2.0) / shrink + Vector.of(board.middle()))
    )
  })
}

// Places that are off the board are brought back to its edge, and one that's repeated counts once.
pub fn stroke_through(places: [Vector]) -> Stroke {
  var points = places.map(place => board.nearest_to(place.rounded()))
  points.dedup()
  Stroke { points }
}

pub fn drawing_with(take strokes: List<Stroke>, take zones: List<Zone> = []) -> Drawing
    fails Unreadable {
  if zones.size > most_zones {
    fail Unreadable {
      reason: "That has {zones.size.with_commas()} protected areas, and a drawing can have {most_zones}.",
    }
  }

  drawing = Drawing { strokes, zones }
  if drawing.point_count() > most_points {
    count = drawing.point_count().with_commas()
    fail Unreadable {
      reason: "That has {count} points, and a drawing can have {most_points.with_commas()}.",
    }
  }

  drawing
}
