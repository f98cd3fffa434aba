import ./fixtures { poster_of }

// Eight sheets round an empty middle.
const frame = poster_of([[(0, 0), (500, 0), (500, 700), (0, 700), (0, 0)]])

// The top, left, right and bottom edges.
fn edges(poster: Poster, number: Int) -> List<Edge> {
  Side.all.map(side => edge(poster, poster.sheets[number - 1], side))
}

test "a sheet goes over the ones above it and to its left, and under the others" {
  expect edges(frame, 1) == [:outer, :outer, :glue(2), :glue(4)]
  expect edges(frame, 2) == [:outer, :cut(1), :glue(3), :outer]
  expect edges(frame, 5) == [:cut(3), :outer, :outer, :glue(8)]
  expect edges(frame, 8) == [:cut(5), :cut(7), :outer, :outer]
}

test "a top edge is cut if its corner would cover an earlier sheet" {
  expect edges(frame, 7) == [:cut(none), :cut(6), :glue(8), :outer]
}

test "marks are in the middle of the overlap, and only where there's a neighbour" {
  (first, second) = (frame.sheets[0], frame.sheets[1])
  expect marks(frame, first, :right)
    == [Point { x: 200 * mm, y: 44_625 }, Point { x: 200 * mm, y: 252_375 }]
  expect marks(frame, second, :left)
    == [Point { x: 10 * mm, y: 44_625 }, Point { x: 10 * mm, y: 252_375 }]
  expect marks(frame, second, :bottom).is_empty()
}

test "a sheet has the lines that cross it, measured from its own corner" {
  expect ink(frame, frame.sheets[1])
    == [Segment { from: Point { x: -184 * mm, y: 6 * mm }, to: Point { x: 316 * mm, y: 6 * mm } }]
}
