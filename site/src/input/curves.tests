type Small = Int where 0 <= it <= 20

fn outline_of(places: [(Small, Small)]) -> Outline {
  places.map(((x, y)) => Vector { x: F64(x), y: F64(y) })
}

test "simplifying drops the places along a straight run, but not where it doubles back" {
  expect simplified(outline_of([(0, 0), (5, 0), (20, 0), (10, 0), (10, 9)]), 0.5)
    == outline_of([(0, 0), (20, 0), (10, 0), (10, 9)])
}

test "a simplified line stays near every place" (places: List<(Small, Small)>) {
  outline = outline_of(places)
  kept = simplified(outline, 2.0)
  expect kept.first() == outline.first() and kept.last() == outline.last()
  for place in outline {
    gaps = List.filled_by(kept.size, i => place.distance_to_line(kept[max(i - 1, 0)], kept[i]))
    expect gaps.any(gap => gap <= 2.0)
  }
}

type Thousandths = Int where 1 <= it <= 6280

// That's a millimetre on the widest poster, if the arc is all of the drawing.
test "however far an arc turns, its lines stray by under a 5,000th of its span" (
  thousandths: Thousandths,
  is_clockwise: Bool,
) {
  turn = F64(thousandths) / 1000.0
  (from, to) = (Vector.polar(1.0, 0.0), Vector.polar(1.0, if is_clockwise { turn } else { -turn }))
  arc = Arc { radii: Vector { x: 1.0, y: 1.0 }, tilt: 0.0, is_large: turn > pi, is_clockwise }
  places = [from] + arc.between(from, to)
  span = if turn > pi { 2.0 } else { (to - from).length() }
  expect (places[places.size - 1] - to).length() < span / 5000.0
  for i in 1..places.size {
    expect ((places[i - 1] + places[i]) / 2.0).length().is_near(1.0, span / 5000.0)
  }
}

// In each of these, the furthest place from a run's chord is near one of its ends.
test "simplifying takes no long wait, however a line repeats, grows or shrinks" {
  set_time_limit(30s)
  motif = each(
    outline_of([(0, 0), (0, 9)]),
    outline_of([(0, 0), (9, 0), (9, 9), (0, 9)]),
    outline_of([(0, 0), (0, 20), (0, 0), (0, 5), (0, 0)]),
  )

  (drift, growth) = each((0.0, 0.0), (1.0, 0.0), (0.0, 1e-3), (1.0, -4e-6))
  outline = List.filled_by(200_000, i => {
    motif[i % motif.size] * (1.0 + growth * F64(i)) + Vector { x: drift * F64(i) }
  })

  expect simplified(outline, 0.1).last() == outline.last()
}
