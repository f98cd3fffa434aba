// Pictures for the tests to trace.
import math { tau }
import /site/src/input/vector { Vector }
import ./picture { Picture }

pub fn at(x: F64, y: F64) -> Vector { Vector { x, y } }

pub fn blank(width: Size = 800, height: Size = 600, grey: u8 = 255) -> Picture {
  Picture { width, height, greys: List.filled(width * height, grey) }
}

pub fn shaded(picture: Picture, grey: fn(Int, Int, u8) -> u8) -> Picture {
  greys = List.filled_by(picture.greys.size, i => {
    grey(i % picture.width, i / picture.width, picture.greys[i])
  })

  Picture { ..picture, greys }
}

// Paints the pixels between two corners whose middles pass a test.
pub fn paint(edit picture: Picture, a: Vector, b: Vector, grey: u8, is_in: fn(Vector) -> Bool) {
  (from, to) = (a.rounded(), b.rounded())
  for y in max(from.y - 1, 0)..min(to.y + 1, picture.height) {
    for x in max(from.x - 1, 0)..min(to.x + 1, picture.width) {
      if is_in(at(F64(x) + 0.5, F64(y) + 0.5)) { picture.greys[y * picture.width + x] = grey }
    }
  }
}

pub fn fill_box(edit picture: Picture, middle: Vector, size: Vector, grey: u8 = 0) {
  (low, high) = (middle - size / 2.0, middle + size / 2.0)
  paint(edit picture, low, high, grey, it => low.x <= it.x < high.x and low.y <= it.y < high.y)
}

// The corners go clockwise round a shape that has no dents.
pub fn fill_shape(edit picture: Picture, corners: [Vector], grey: u8 = 0) {
  sides = List.filled_by(corners.size, i => (corners[i], corners[(i + 1) % corners.size]))
  paint(edit picture, at(0.0, 0.0), at(F64(picture.width), F64(picture.height)), grey, place => {
    sides.all(((from, to)) => (to - from).cross(place - from) >= 0.0)
  })
}

// The pen is round.
pub fn draw(edit picture: Picture, places: [Vector], thickness: F64 = 6.0, grey: u8 = 0) {
  reach = at(thickness, thickness) / 2.0
  for i, to in places {
    from = places[max(i - 1, 0)]
    low = at(min(from.x, to.x), min(from.y, to.y)) - reach
    high = at(max(from.x, to.x), max(from.y, to.y)) + reach
    paint(edit picture, low, high, grey, place => place.distance_to_line(from, to) <= reach.x)
  }
}

pub fn drawn(lines: [List<Vector>], thickness: F64 = 6.0) -> Picture {
  var picture = blank()
  for line in lines { draw(edit picture, line, thickness: thickness) }
  picture
}

pub fn line(places: [(Int, Int)]) -> List<Vector> { places.map(((x, y)) => at(F64(x), F64(y))) }
pub fn closed(places: [(Int, Int)]) -> List<Vector> { line(places) + line(places[..1]) }

pub fn circle(middle: Vector, radius: F64) -> List<Vector> {
  List.filled_by(361, i => middle + Vector.polar(radius, tau * F64(i) / 360.0))
}

// An outline of 600 by 300, with square corners.
pub fn oblong(scale: Size = 1, thickness: F64 = 6.0) -> Picture {
  var picture = blank(width: 800 * scale, height: 600 * scale)
  (middle, size) = (at(400.0, 300.0) * F64(scale), at(600.0, 300.0) * F64(scale))
  fill_box(edit picture, middle, size + at(thickness, thickness))
  fill_box(edit picture, middle, size - at(thickness, thickness), grey: 255)
  picture
}

pub fn oblong_on_fading_paper() -> Picture {
  shaded(oblong(), (x, _, grey) => u8((240 - 140 * x / 799) / if grey == 0 { 2 } else { 1 }))
}

pub fn oblong_with_specks() -> Picture {
  var picture = oblong()
  for middle in line([(20, 20), (780, 20), (400, 580)]) {
    fill_box(edit picture, middle, at(4.0, 4.0))
  }

  picture
}

pub fn page_on_table() -> Picture {
  var picture = blank(grey: 60)
  fill_shape(edit picture, line([(200, 100), (600, 100), (750, 500), (50, 500)]), grey: 255)
  draw(edit picture, closed([(288, 164), (512, 164), (547, 353), (253, 353)]))
  picture
}

// It has 40,000 squares of 4 pixels.
pub fn dotted() -> Picture {
  shaded(blank(width: 2000, height: 2000), (x, y, _) => {
    if 3 <= x % 10 < 7 and 3 <= y % 10 < 7 { 0 } else { 255 }
  })
}

// The corners of a line that has flat ends, whose width can change from one to the other.
pub fn bar(from: Vector, to: Vector, width: F64, last_width: F64) -> List<Vector> {
  way = (to - from).unit()
  aside = at(-way.y, way.x) / 2.0
  [from - aside * width, to - aside * last_width, to + aside * last_width, from + aside * width]
}

// A black box with these white gaps in it.
pub fn linocut(gaps: [List<Vector>]) -> Picture {
  var picture = blank()
  fill_box(edit picture, at(400.0, 300.0), at(600.0, 400.0))
  for gap in gaps { fill_shape(edit picture, gap, grey: 255) }
  picture
}

pub const slit = line([(400, 220), (404, 220), (404, 380), (400, 380)])
