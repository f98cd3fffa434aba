// What the student draws, in the board's own units, which have no real size.
import json { Json }
import ./geometry { Point, Rect, Segment }

// It's fine enough that a unit is under a twentieth of a millimetre on the widest poster.
pub const board = Rect { left: 0, top: 0, right: 120_000, bottom: 90_000 }

// A drawing with more than this would be slow to plan, and might not fit in the browser's storage.
pub const most_points = 30_000

// The time that it takes to spare the most of them grows as the cube of their number.
pub const most_zones = 200

// Straight lines from each point to the next. A single point is a dot.
pub data Stroke is Json { points: List<Point> }
  where points.size > 0 and points.all(point => board.has(point))

// A part of the drawing that seams should stay out of.
pub type Zone = Rect where board.holds(it) and it.left < it.right and it.top < it.bottom

pub data Drawing is Json { strokes: List<Stroke> = [], zones: List<Zone> = [] }

// The line that ends at each point. The first has no length, so a dot needs no case of its own.
pub fn Stroke.segments(self) -> List<Segment> {
  claim result.size == @points.size
  claim every i, segment in result {
    segment.to == @points[i] and segment.from == @points[max(i - 1, 0)]
  }

  List.filled_by(@points.size, i => Segment { from: @points[max(i - 1, 0)], to: @points[i] })
}

pub fn Drawing.segments(self) -> List<Segment> {
  claim every stroke in @strokes {
    every segment in stroke.segments() { result.has(segment) }
  }

  claim every segment in result {
    any stroke in @strokes { stroke.segments().has(segment) }
  }

  @strokes.flat_map(stroke => stroke.segments())
}

pub fn Drawing.point_count(self) -> Int { @strokes.sum(stroke => Int(stroke.points.size)) }

// Whether a box has all of the lines, and each of its sides meets one.
pub spec fn is_tight_round(box: Rect, segments: [Segment]) -> Bool {
  (every line in segments { box.has(line.from) and box.has(line.to) })
    and (any line in segments { min(line.from.x, line.to.x) == box.left })
    and (any line in segments { min(line.from.y, line.to.y) == box.top })
    and (any line in segments { max(line.from.x, line.to.x) == box.right })
    and (any line in segments { max(line.from.y, line.to.y) == box.bottom })
}

// The smallest box round some lines, which is what's left when the empty space is trimmed.
pub fn bounds_of(segments: [Segment]) -> Rect? {
  claim (result is none) == segments.is_empty()
  claim if result is some(box) { is_tight_round(box, segments) }

  Rect {
    left: try segments.map(line => min(line.from.x, line.to.x)).min(),
    top: try segments.map(line => min(line.from.y, line.to.y)).min(),
    right: try segments.map(line => max(line.from.x, line.to.x)).max(),
    bottom: try segments.map(line => max(line.from.y, line.to.y)).max(),
  }
}
