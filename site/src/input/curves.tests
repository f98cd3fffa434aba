type Small = Int where 0 <= it <= 20

fn outline_of(places: [(Small, Small)]) -> Outline {
  places.map(((x, y)) => Vector { x: F64(x), y: F64(y) })
}

test "simplifying drops the places along a straight run, but not where it doubles back" {
  expect simplified(outline_of([(0, 0), (5, 0), (20, 0), (10, 0), (10, 9)]), 0.5)
    == outline_of([(0, 0), (20, 0), (10, 0), (10, 9)])
}

test "a simplified line stays near every place" (places: List<(Small, Small)>) {
  outline = outline_of(places)
  kept = simplified(outline, 2.0)
  expect kept.first() == outline.first() and kept.last() == outline.last()
  for place in outline {
    gaps = List.filled_by(kept.size, i => place.distance_to_line(kept[max(i - 1, 0)], kept[i]))
    expect gaps.any(gap => gap <= 2.0)
  }
}
