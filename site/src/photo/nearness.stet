// The rule that nothing is invented, and the check that every traced line has to pass.
import /site/src/input/vector { Vector }
import /site/src/rules/geometry { Fraction, Point, Rect, Segment }
import ./mask { Mask }

// A traced line's points are in 64ths of a pixel, so that the rule is exact.
pub const per_pixel = 64

pub type Line = List<Point>

// How far a line may be from ink, across and down. Even diagonally, that's under 2 pixels.
pub const leeway = 88

claim 2 * leeway * leeway <= (2 * per_pixel) * (2 * per_pixel)

// A line is checked at places that are no further apart than this.
const pace = 16

pub fn line_through(places: [Vector]) -> Line { places.map(it => (it * F64(per_pixel)).rounded()) }
pub fn in_pixels(line: Line) -> List<Vector> { line.map(it => Vector.of(it) / F64(per_pixel)) }

pub fn area_of(pixel: Point) -> Rect {
  (left, top) = (pixel.x * per_pixel, pixel.y * per_pixel)
  Rect { left, top, right: left + per_pixel, bottom: top + per_pixel }
}

// The straight part that ends at a point. The first has no length, so it covers a dot too.
pub fn part_of(line: [Point], index: Int) -> Segment {
  Segment { from: line[max(index - 1, 0)], to: line[index] }
}

// Whether every place along a line, and not just its points, has ink within reach.
pub spec fn is_near_ink(line: [Point], ink: Mask, reach: Int) -> Bool {
  every i in 0..line.size {
    every along: Fraction {
      any pixel: Point {
        ink.has_pixel(pixel) and part_of(line, i).is_in(along, area_of(pixel).grown(reach))
      }
    }
  }
}

pub fn keeps_to(line: [Point], ink: Mask, reach: Int) -> Bool {
  claim if result { is_near_ink(line, ink, reach) }

  for i in 0..line.size {
    if not part_keeps_to(part_of(line, i), ink, reach) { return false }
  }

  true
}

fn part_keeps_to(part: Segment, ink: Mask, reach: Int) -> Bool {
  run = part.to.minus(part.from)
  steps = max(run.x.abs(), run.y.abs()) / pace + 1
  for step in 0..=steps {
    moved = Point { x: (run.x * step).floor_div(steps), y: (run.y * step).floor_div(steps) }
    if ink_near(part.from.plus(moved), ink, reach - pace - 1) is none { return false }
  }

  true
}

fn ink_near(point: Point, ink: Mask, reach: Int) -> Point? {
  for y in (point.y - reach).floor_div(per_pixel)..=(point.y + reach).floor_div(per_pixel) {
    for x in (point.x - reach).floor_div(per_pixel)..=(point.x + reach).floor_div(per_pixel) {
      if ink.has_pixel(Point { x, y }) { return Point { x, y } }
    }
  }

  none
}
