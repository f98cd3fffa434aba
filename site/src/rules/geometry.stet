// Points, boxes and straight lines, with y pointing down. Their coordinates are whole numbers, so
// that the rules that are built on them are exact.
import json { Json }
import ./cell { Side }

part proofs/geometry

pub data Point is Json { x: Int, y: Int }

// A box includes its edges.
pub data Rect is Json { left: Int, top: Int, right: Int, bottom: Int }

pub data Segment { from: Point, to: Point }

// A share of the way along a line, from none of it to all of it.
pub data Fraction { part: Int, whole: Int } where 0 <= part <= whole and whole > 0

pub fn Point.plus(self, other: Point) -> Point { Point { x: @x + other.x, y: @y + other.y } }
pub fn Point.minus(self, other: Point) -> Point { Point { x: @x - other.x, y: @y - other.y } }
pub fn Point.distance_to(self, other: Point) -> F64 { F64(@x - other.x).hypot(F64(@y - other.y)) }

// The square that reaches this far from the point each way.
pub fn Point.square(self, reach: Int) -> Rect {
  Rect { left: @x - reach, top: @y - reach, right: @x + reach, bottom: @y + reach }
}

// The box that has these as opposite corners.
pub fn Rect.between(a: Point, b: Point) -> Rect {
  Rect { left: min(a.x, b.x), top: min(a.y, b.y), right: max(a.x, b.x), bottom: max(a.y, b.y) }
}

pub fn Rect.width(self) -> Int { @right - @left }
pub fn Rect.height(self) -> Int { @bottom - @top }
pub fn Rect.top_left(self) -> Point { Point { x: @left, y: @top } }
pub fn Rect.bottom_right(self) -> Point { Point { x: @right, y: @bottom } }
pub fn Rect.middle(self) -> Point { Point { x: (@left + @right) / 2, y: (@top + @bottom) / 2 } }

pub fn Rect.grown(self, by: Int) -> Rect {
  Rect { left: @left - by, top: @top - by, right: @right + by, bottom: @bottom + by }
}

pub fn Rect.moved(self, by: Point) -> Rect {
  Rect { left: @left + by.x, top: @top + by.y, right: @right + by.x, bottom: @bottom + by.y }
}

pub fn Rect.measured_from(self, origin: Point) -> Rect {
  @moved(Point { x: -origin.x, y: -origin.y })
}

// Each side runs to the right or downward.
pub fn Rect.side(self, side: Side) -> Segment {
  match side {
    :top => Segment { from: @top_left(), to: Point { x: @right, y: @top } }
    :left => Segment { from: @top_left(), to: Point { x: @left, y: @bottom } }
    :right => Segment { from: Point { x: @right, y: @top }, to: @bottom_right() }
    :bottom => Segment { from: Point { x: @left, y: @bottom }, to: @bottom_right() }
  }
}

pub fn Rect.sides(self) -> List<Segment> { Side.all.map(side => @side(side)) }

pub fn Rect.has(self, point: Point) -> Bool {
  @left <= point.x <= @right and @top <= point.y <= @bottom
}

pub fn Rect.nearest_to(self, point: Point) -> Point {
  Point { x: point.x.clamp(@left, @right), y: point.y.clamp(@top, @bottom) }
}

pub fn Rect.holds(self, inner: Rect) -> Bool {
  @left <= inner.left and inner.right <= @right and @top <= inner.top and inner.bottom <= @bottom
}

pub fn Rect.overlaps(self, other: Rect) -> Bool {
  @left < other.right and other.left < @right and @top < other.bottom and other.top < @bottom
}

pub fn Segment.length(self) -> F64 { @from.distance_to(@to) }

pub fn Segment.measured_from(self, origin: Point) -> Segment {
  claim result.from.plus(origin) == @from and result.to.plus(origin) == @to

  Segment { from: @from.minus(origin), to: @to.minus(origin) }
}

// Whether the place that's this far along the line is in the box.
pub spec fn Segment.is_in(self, along: Fraction, box: Rect) -> Bool {
  is_between(along, @to.x - @from.x, box.left - @from.x, box.right - @from.x)
    and is_between(along, @to.y - @from.y, box.top - @from.y, box.bottom - @from.y)
}

// Whether a pen that reaches this far each way marks the point when it's this far along the line.
pub spec fn Segment.paints(self, along: Fraction, reach: Int, point: Point) -> Bool {
  (x, y) = (point.x - @from.x, point.y - @from.y)
  is_between(along, @to.x - @from.x, x - reach, x + reach)
    and is_between(along, @to.y - @from.y, y - reach, y + reach)
}

// Whether this share of a run is from `low` to `high`. The share needn't be a whole number, so all
// three are multiplied by its denominator.
pub spec fn is_between(share: Fraction, run: Int, low: Int, high: Int) -> Bool {
  low * share.whole <= run * share.part <= high * share.whole
}

// Whether any of the line is in the box, even if both of its ends are outside.
pub fn Segment.touches(self, box: Rect) -> Bool {
  claim every along: Fraction {
    if @is_in(along, box) { result }
  } by {
    is_not_missed(
      along,
      @to.x - @from.x,
      @to.y - @from.y,
      box.left - @from.x,
      box.top - @from.y,
      box.right - @from.x,
      box.bottom - @from.y,
    )
  }

  if max(@from.x, @to.x) < box.left or min(@from.x, @to.x) > box.right { return false }
  if max(@from.y, @to.y) < box.top or min(@from.y, @to.y) > box.bottom { return false }

  // The line can still miss, if all four corners are on the same side of it.
  (dx, dy) = (@to.x - @from.x, @to.y - @from.y)
  (top, bottom) = (dx * (box.top - @from.y), dx * (box.bottom - @from.y))
  (left, right) = (dy * (box.left - @from.x), dy * (box.right - @from.x))
  min(top, bottom) <= max(left, right) and min(left, right) <= max(top, bottom)
}

// To mark a point, the pen has to come within its reach of any box that has that point.
pub proof fn painting_touches(line: Segment, along: Fraction, reach: Int, point: Point, box: Rect) {
  require line.paints(along, reach, point) and box.has(point)
  claim line.is_in(along, box.grown(reach)) and line.touches(box.grown(reach))
}

// The other way round: a pen that comes within its reach of a box does mark some point of it.
pub proof fn touching_paints(line: Segment, reach: Int, box: Rect) {
  require line.from.x >= 0 and line.from.y >= 0 and line.to.x >= 0 and line.to.y >= 0
  require reach > 0 and box.left <= box.right and box.top <= box.bottom
  require line.touches(box.grown(reach))
  claim any point: Point {
    any along: Fraction { box.has(point) and line.paints(along, reach, point) }
  }

  (dx, dy) = (line.to.x - line.from.x, line.to.y - line.from.y)
  (left, right) = (box.left - line.from.x, box.right - line.from.x)
  (top, bottom) = (box.top - line.from.y, box.bottom - line.from.y)
  along = first_inside(dx, dy, left - reach, top - reach, right + reach, bottom + reach)
  point = Point {
    x: line.from.x + nearest_whole(along, dx, left, right, reach),
    y: line.from.y + nearest_whole(along, dy, top, bottom, reach),
  }

  prove box.has(point) and line.paints(along, reach, point)
}
