import ./fixtures { artwork_in_mm, drawing_of }

// The detail on the one upright seam of a 300 mm drawing, which is 195 mm from its left.
fn on_the_seam(strokes: List<List<(Int, Int)>>) -> F64 {
  artwork = artwork_in_mm(drawing_of(strokes + [[(0, 0)], [(300, 300)]]))
  Detail(artwork).on_upright_seams(Axis(artwork.area.right, 200 * mm, 10 * mm, 0))
}

fn level_lines(heights: [Int]) -> List<List<(Int, Int)>> { heights.map(y => [(100, y), (290, y)]) }

test "a seam through empty space costs nothing" {
  expect on_the_seam([[(0, 50), (180, 50)], [(210, 0), (210, 300)]]) == 0.0
}

test "a lone line costs about one to cross" {
  expect on_the_seam(level_lines([50])).is_near(1.0, 0.1)
  expect on_the_seam(level_lines([50, 100, 150, 200])).is_near(4.0, 0.4)
}

test "lines cost more to cross where they're crowded" {
  expect on_the_seam(level_lines([46, 47, 48, 49])).is_near(16.0, 2.0)
}

test "running along a line costs far more than crossing it" {
  expect on_the_seam([[(194, 0), (194, 200)]]).is_near(25.0, 2.0)
}
