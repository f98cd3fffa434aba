type Small = Int where -6 <= it <= 6

const box = Rect { left: 0, top: 0, right: 10, bottom: 10 }

fn line(x1: Int, y1: Int, x2: Int, y2: Int) -> Segment {
  Segment { from: Point { x: x1, y: y1 }, to: Point { x: x2, y: y2 } }
}

test "a line touches a box that it only passes through" {
  expect line(-5, 5, 15, 6).touches(box)
  expect line(-5, 6, 6, -5).touches(box)
}

test "a line that passes a corner touches the box only if it meets that corner" {
  expect line(-5, 5, 5, -5).touches(box)
  expect not line(-5, 4, 4, -5).touches(box)
}

test "a dot touches only a box that it's in" {
  expect line(10, 10, 10, 10).touches(box)
  expect not line(11, 10, 11, 10).touches(box)
}

test "touching agrees with walking along the line" (x1: Small, y1: Small, x2: Small, y2: Small) {
  // The line meets each edge after a whole number of these steps.
  steps = max((x2 - x1).abs(), 1) * max((y2 - y1).abs(), 1)
  var is_met = false
  for step in 0..=steps {
    (x, y) = (x1 * steps + (x2 - x1) * step, y1 * steps + (y2 - y1) * step)
    if -steps <= x <= 2 * steps and 0 <= y <= 3 * steps { is_met = true }
  }

  expect line(x1, y1, x2, y2).touches(Rect { left: -1, top: 0, right: 2, bottom: 3 }) == is_met
}
