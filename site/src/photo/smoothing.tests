import ./sketch { at, circle }

// The middles of the pixels that a line goes through.
fn stepped(places: [Vector]) -> Outline {
  var pixels = places.map(place => at(place.x.floor() + 0.5, place.y.floor() + 0.5))
  pixels.dedup()
  pixels
}

// In degrees, and all the way round if it's closed.
pub fn sharpest_turn(line: [Vector]) -> F64 {
  places = if line.first() == line.last() { line + line[1..2] } else { line.list() }
  List
      .filled_by(places.size - 2, i => {
        (before, after) = (places[i + 1] - places[i], places[i + 2] - places[i + 1])
        before.cross(after).atan2(before.dot(after)).abs().to_degrees()
      })
      .max()
    else 0.0
}

type Thousandths = Int where 0 <= it <= 1571

test "a straight line takes two points, at any slope" (angle: Thousandths) {
  way = Vector.polar(1.0, F64(angle) / 1000.0)
  pixels = stepped(List.filled_by(each(200, 600, 1900), i => at(9.3, 9.6) + way * F64(i)))
  expect smooth(pixels, false, 0.65) == [pixels[0], pixels[pixels.size - 1]]
}

test "a ring stays round, and doesn't shrink" {
  (middle, radius) = (at(60.2, 60.7), each(15.0, 25.0, 55.0))
  ring = smooth(stepped(circle(middle, radius)), true, 0.65)
  expect ring.first() == ring.last() and sharpest_turn(ring) < 20.0
  expect ring.all(place => (place - middle).length().is_near(radius, 0.8))
}

test "a tight bend in a long line keeps its shape" {
  curve = List.filled_by(1200, i => {
    x = F64(i) / 2.0
    at(x, 50.0 - 12.0 * (-((x - 300.0) / 8.0) * ((x - 300.0) / 8.0)).exp())
  })

  line = smooth(stepped(curve), false, 0.65)
  expect line.size < 30 and (line.map(place => place.y).min() else 0.0).is_near(38.5, 1.0)
}
