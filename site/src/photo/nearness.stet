// The rule that nothing is invented, and the check that every traced line has to pass.
import /site/src/input/vector { Vector }
import /site/src/rules/geometry { Fraction, Point, is_between }
import ./mask { Mask }

part proofs/nearness

// A traced line's points are in 64ths of a pixel, so that the rule is exact.
pub const per_pixel = 64

pub type Line = List<Point>

// How far a line may be from ink, across and down. Even diagonally, that's under 2 pixels.
pub const leeway = 88

claim 2 * leeway * leeway <= (2 * per_pixel) * (2 * per_pixel)

// A rim's pixel shares a side with what's outside its shape, which is then under 3 pixels away.
claim (leeway + per_pixel) * (leeway + per_pixel) + leeway * leeway <= 9 * per_pixel * per_pixel

// A line is checked at places that are no further apart than this.
pub const pace = 16

// From each of those stops the check looks this much less far than its reach, to allow for what's
// between them.
pub const allowance = pace + 1

pub type Reach = Int where pace < it <= leeway

pub fn line_through(places: [Vector]) -> Line { places.map(it => (it * F64(per_pixel)).rounded()) }
pub fn in_pixels(line: Line) -> List<Vector> { line.map(it => Vector.of(it) / F64(per_pixel)) }

// Whether every place along a line, and not just its points, has ink within reach. Its first part
// has no length, which covers a dot.
pub spec fn is_near_ink(line: [Point], ink: Mask, reach: Reach) -> Bool {
  every i in 0..line.size { has_ink_all_along(line[max(i - 1, 0)], line[i], ink, reach) }
}

spec fn has_ink_all_along(from: Point, to: Point, ink: Mask, reach: Reach) -> Bool {
  opaque

  every along: Fraction { has_ink_by(from, to, along, ink, reach) }
}

spec fn has_ink_by(from: Point, to: Point, along: Fraction, ink: Mask, reach: Reach) -> Bool {
  any pixel: Point {
    ink.includes(pixel)
      and passes_by(from.x, to.x, along, pixel.x, reach)
      and passes_by(from.y, to.y, along, pixel.y, reach)
  }
}

// These two are about one direction, across or down.
spec fn passes_by(from: Int, to: Int, along: Fraction, pixel: Int, reach: Int) -> Bool {
  is_between(
    along,
    to - from,
    pixel * per_pixel - reach - from,
    (pixel + 1) * per_pixel + reach - from,
  )
}

spec fn is_by(place: Int, pixel: Int, reach: Int) -> Bool {
  pixel * per_pixel - reach <= place <= (pixel + 1) * per_pixel + reach
}

spec fn has_ink_at(x: Int, y: Int, ink: Mask, reach: Int) -> Bool {
  any pixel: Point {
    ink.includes(pixel) and is_by(x, pixel.x, reach) and is_by(y, pixel.y, reach)
  }
}

pub fn keeps_to(line: [Point], ink: Mask, reach: Reach) -> Bool {
  claim if result { is_near_ink(line, ink, reach) }

  for i in 0..line.size {
    if not part_keeps_to(line[max(i - 1, 0)], line[i], ink, reach) { return false }
  }

  true
}

fn part_keeps_to(from: Point, to: Point, ink: Mask, reach: Reach) -> Bool {
  claim if result { has_ink_all_along(from, to, ink, reach) }

  steps = max((to.x - from.x).abs(), (to.y - from.y).abs()) / pace + 1
  for step in 0..=steps {
    invariant every done in 0..step { has_ink_at_stop(from, to, done, steps, ink, reach) }

    x = from.x + ((to.x - from.x) * step).floor_div(steps)
    y = from.y + ((to.y - from.y) * step).floor_div(steps)
    if not finds_ink(x, y, ink, reach - allowance) { return false }
  }

  proof stops_cover(from, to, steps, ink, reach)
  true
}

fn finds_ink(x: Int, y: Int, ink: Mask, reach: Int) -> Bool {
  claim if result { has_ink_at(x, y, ink, reach) }

  for row in (y - reach).floor_div(per_pixel)..=(y + reach).floor_div(per_pixel) {
    for column in (x - reach).floor_div(per_pixel)..=(x + reach).floor_div(per_pixel) {
      if ink.has_pixel(Point { x: column, y: row }) { return true }
    }
  }

  false
}
