import /site/src/rules/drawing { bounds_of }
import /site/src/rules/fixtures { drawing_of }

// Takes places in thousands of the board's units.
fn after(before: Drawing, tool: Tool, places: [(Int, Int)], is_mirrored: Bool = false) -> Drawing {
  vectors = places.map(((x, y)) => Vector { x: F64(x), y: F64(y) } * 1000.0)
  var gesture = Gesture(tool, is_mirrored, vectors[0]), drawing = before
  for place in vectors {
    gesture.move_to(place)
    if tool == :eraser { gesture.erase(edit drawing) }
  }

  gesture.finish(edit drawing)
  drawing
}

const empty = Drawing {}

test "a tap makes a dot with the pen, and nothing with the other tools" {
  expect after(empty, :pen, [(5, 6)]) == drawing_of([[(5000, 6000)]])
  expect after(empty, each(Tool.line, Tool.oval, Tool.protect, Tool.eraser), [(5, 6)]) == empty
}

test "a line goes from the press to the release, and stops at the board's edge" {
  expect after(empty, :line, [(5, 6), (50, 50), (200, -9)])
    == drawing_of([[(5000, 6000), (120_000, 0)]])
}

test "an oval fills the box that was dragged" {
  expect bounds_of(after(empty, :oval, [(40, 30), (10, 10)]).segments())
    == Rect { left: 10_000, top: 10_000, right: 40_000, bottom: 30_000 }
}

test "the mirror repeats a line on the other side" {
  expect after(empty, :line, [(10, 5), (50, 6)], is_mirrored: true)
    == drawing_of([[(10_000, 5000), (50_000, 6000)], [(110_000, 5000), (70_000, 6000)]])
}

test "a quick rub removes the lines that it jumps over, and no others" {
  before = drawing_of([[(30_000, 0), (30_000, 50_000)], [(70_000, 0), (70_000, 50_000)]])
  expect after(before, :eraser, [(5, 20), (60, 20)]).strokes == before.strokes[1..]
}

test "a protected area goes at a click, or when its edge is rubbed" {
  protected = after(empty, :protect, [(30, 30), (10, 10)])
  expect protected.zones == [Rect { left: 10_000, top: 10_000, right: 30_000, bottom: 30_000 }]
  expect after(protected, :protect, [(20, 20)]) == empty
  expect after(protected, :eraser, [(20, 20), (40, 20)]) == empty
  expect after(protected, :eraser, [(15, 20), (25, 20)]) == protected
}
