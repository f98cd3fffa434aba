fn corners(data: Str) -> List<List<(Int, Int)>> {
  outlines(data).map(outline => outline.map(place => (place.rounded().x, place.rounded().y)))
}

fn passes(data: Str, x: F64, y: F64) -> Bool {
  outlines(data)[0].any(place => (place - Vector { x, y }).length() < 0.3)
}

test "straight lines can be absolute or relative, and a move goes on as lines" {
  expect corners("M1 2 3 4h2V9l-1-1z m1 1 1 0")
    == [[(1, 2), (3, 4), (5, 4), (5, 9), (4, 8), (1, 2)], [(2, 3), (3, 3)]]
}

test "numbers can be packed together" {
  expect numbers("1.5.5-2,1e2 +3.") == [1.5, 0.5, -2.0, 100.0, 3.0]
}

test "a smooth curve mirrors the control point before it" {
  expect passes("M0 0C0 8 10 8 10 0s10-8 10 0", 5.0, 6.0)
  expect passes("M0 0C0 8 10 8 10 0s10-8 10 0", 15.0, -6.0)
  expect passes("M0 0Q5 8 10 0t10 0", 5.0, 4.0)
  expect passes("M0 0Q5 8 10 0t10 0", 15.0, -4.0)
}

test "an arc's flags choose among the four that have its ends" {
  expect passes("M0 0A5 5 0 0 1 8 0", 4.0, -2.0)
  expect passes("M0 0A5 5 0 0 0 8 0", 4.0, 2.0)
  expect passes("M0 0A5 5 0 1 1 8 0", 4.0, -8.0)
  expect passes("M0 0a5 5 0 108 0", 4.0, 8.0)
}

test "an arc can be tilted, and its radii grow if they don't reach" {
  expect passes("M0 0A1 1 0 0 1 10 0", 5.0, -5.0)
  expect passes("M0 0A10 5 90 0 1 10 0", 5.0, -10.0)
}

test "a shallow arc keeps its bow" { expect passes("M0 0A10000 10000 0 0 1 390 0", 195.0, -1.9) }

test "damaged data is refused" {
  expect outlines(
    each("1 2", "M0", "M0 0L1 x", "M0 0z 1 1", "M0 0B1 1", "M0 0 é")
  ) fails Unreadable { .. }
}

test "no path data is a crash" (text: Text) {
  _ = outlines("M0 0{text}") catch _ { return }
}
