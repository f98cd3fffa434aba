// The four corners that say which part of a picture is the page, and how that part is straightened.
import /site/src/input/vector { Vector }
import /site/src/rules/geometry { Point, Rect }

// This many pixels inside each side are left out, in case the corners let in some of the table.
pub const margin = 8

pub table Corner | label: Str {
  top_left       | "Top left corner"
  top_right      | "Top right corner"
  bottom_right   | "Bottom right corner"
  bottom_left    | "Bottom left corner"
}

// The corners are on the lines between pixels, so the picture's own enclose all of it.
pub type Frame {
  pub readonly bounds: Rect,
  pub readonly corners: [Point; 4],
  pub readonly is_moved: Bool,
}
  claim every corner in @corners { @bounds.has(corner) }

pub fn Frame.round(width: Size, height: Size) -> Frame {
  Frame {
    bounds: Rect { left: 0, top: 0, right: width, bottom: height },
    corners: [
      Point { x: 0, y: 0 },
      Point { x: width, y: 0 },
      Point { x: width, y: height },
      Point { x: 0, y: height },
    ],
    is_moved: false,
  }
}

pub fn Frame.place_of(self, corner: Corner) -> Point { @corners[Int(corner)] }

pub fn Frame.move(edit self, corner: Corner, to: Point) {
  claim @bounds == old @bounds
  claim if @bounds.has(to) { @place_of(corner) == to }
  claim every other: Corner {
    other == corner or @place_of(other) == (old self).place_of(other)
  }

  claim @is_moved == (old @is_moved or @corners != old @corners)

  place = @bounds.nearest_to(to)
  if place == @place_of(corner) { return }
  @corners[Int(corner)] = place
  @is_moved = true
}

// This is positive if the way from a through b to c turns clockwise, and zero if it's straight.
fn turn(a: Point, b: Point, c: Point) -> Int {
  (b.x - a.x) * (c.y - a.y) - (b.y - a.y) * (c.x - a.x)
}

pub type Flaw = crossed | dented | flat

pub fn Frame.flaw(self) -> Flaw? {
  [a, b, c, d] = @corners
  turns = [turn(a, b, c), turn(b, c, d), turn(c, d, a), turn(d, a, b)]
  if turns.has(0) { return :flat }
  match turns.count(it => it > 0) {
    0 | 4 => none
    2 => :crossed
    else => :dented
  }
}

// Whether a pixel's middle is inside the frame, and clear of any margin.
pub fn Frame.has(self, pixel: Point) -> Bool {
  [a, b, c, d] = @corners
  way = if turn(a, b, c) > 0 { 1 } else { -1 }
  gap = if @is_moved { margin } else { 0 }
  is_beside(pixel, a, b, way, gap)
    and is_beside(pixel, b, c, way, gap)
    and is_beside(pixel, c, d, way, gap)
    and is_beside(pixel, d, a, way, gap)
}

fn is_beside(pixel: Point, from: Point, to: Point, way: Int, gap: Int) -> Bool {
  (across, down) = (to.x - from.x, to.y - from.y)

  // This is twice the distance from the side, times the side's length.
  inward = way * (across * (2 * (pixel.y - from.y) + 1) - down * (2 * (pixel.x - from.x) + 1))
  inward >= 0 and inward * inward >= 4 * gap * gap * (across * across + down * down)
}

// `ratio` is the page's long side over its short one.
pub table PageShape | label: Str | ratio: F64? {
  as_seen           | "As seen"  | none
  a_series          | "A4 or A3" | 297.0 / 210.0
  letter            | "Letter"   | 11.0 / 8.5
  square            | "Square"   | 1.0
}

// Where some places in the picture are on a page of this shape. The frame mustn't have a flaw.
pub fn Frame.straightened(self, places: [Vector], shape: PageShape) -> List<Vector> {
  ratio = shape.ratio else return places
  [a, b, c, d] = @clockwise()

  // The sums of square roots can differ in their last digits even on a tie.
  is_wide = a.distance_to(b) + d.distance_to(c) + 1e-9 >= a.distance_to(d) + b.distance_to(c)
  size = if is_wide { Vector { x: ratio, y: 1.0 } } else { Vector { x: 1.0, y: ratio } }
  places.map(place => {
    size * Vector { x: share_across(place, a, b, c, d), y: share_across(place, b, c, d, a) }
  })
}

// A frame that's been turned inside out would give a mirror image, so its corners are renamed.
fn Frame.clockwise(self) -> [Point; 4] {
  [a, b, c, d] = @corners
  if turn(a, b, c) > 0 { return @corners }
  if a.y + b.y <= c.y + d.y { [b, a, d, c] } else { [d, c, b, a] }
}

// How far a place is from side d-a to side b-c, on the page itself. In perspective, the distances
// from those two sides keep their ratio but for one factor, which is found from where the diagonals
// cross, since that's the middle of the page.
fn share_across(place: Vector, a: Point, b: Point, c: Point, d: Point) -> F64 {
  share = F64(turn(d, a, b)) / F64(turn(d, a, b) + turn(b, c, d))
  middle = Vector.of(a) + Vector.of(c.minus(a)) * share
  near = inward_of(place, d, a) / inward_of(middle, d, a)
  far = inward_of(place, b, c) / inward_of(middle, b, c)
  near / (near + far)
}

fn inward_of(place: Vector, from: Point, to: Point) -> F64 {
  Vector.of(to.minus(from)).cross(place - Vector.of(from))
}
