pub fn frame_at(corners: [(Int, Int); 4], width: Size = 800, height: Size = 600) -> Frame {
  var frame = Frame.round(width, height)
  for corner in Corner.all {
    (x, y) = corners[Int(corner)]
    frame.move(corner, Point { x, y })
  }

  frame
}

pub const tilted_page = frame_at([(200, 100), (600, 100), (750, 500), (50, 500)])

fn has_each(frame: Frame, pixels: [(Int, Int)]) -> List<Bool> {
  pixels.map(((x, y)) => frame.has(Point { x, y }))
}

test "a new frame has the whole picture, even after a push against its edge" {
  var frame = Frame.round(800, 600)
  frame.move(:top_right, Point { x: 900, y: -5 })
  expect frame == Frame.round(800, 600)
  expect has_each(frame, [(0, 0), (799, 599), (-1, 0), (800, 0)]) == [true, true, false, false]
}

test "once a corner has moved, 8 pixels inside every side are left out" {
  var frame = Frame.round(800, 600)
  frame.move(:top_left, Point { x: 1, y: 0 })
  frame.move(:top_left, Point { x: 0, y: 0 })
  expect has_each(frame, [(8, 8), (791, 591)]) == [true, true]
  expect not has_each(frame, [(7, 99), (99, 7), (792, 99), (99, 592)]).has(true)

  // On a side at 45 degrees, that's 11.3 pixels across.
  diamond = frame_at([(300, 0), (600, 300), (300, 600), (0, 300)])
  expect has_each(diamond, [(160, 150), (161, 150)]) == [false, true]
}

test "a frame can be crossed, dented or flat" {
  expect tilted_page.flaw() is none
  expect frame_at([(600, 100), (200, 100), (750, 500), (50, 500)]).flaw() == :crossed
  expect frame_at([(500, 400), (800, 0), (800, 600), (0, 600)]).flaw() == :dented
  expect frame_at([each((400, 300), (800, 0)), (800, 0), (800, 600), (0, 600)]).flaw() == :flat
}

fn page_size(frame: Frame, shape: PageShape) -> Text {
  size = frame.straightened([Vector.of(frame.place_of(:bottom_right))], shape)[0]
  "{size.x.to_fixed(3)} by {size.y.to_fixed(3)}"
}

test "a page's long sides are the longer pair, or top and bottom on a tie" {
  expect page_size(tilted_page, :a_series) == "1.414 by 1.000"
  expect page_size(Frame.round(600, 601), :letter) == "1.000 by 1.294"
  expect page_size(Frame.round(600, 600), :letter) == "1.294 by 1.000"
  expect page_size(tilted_page, :square) == "1.000 by 1.000"
  expect page_size(tilted_page, :as_seen) == "750.000 by 500.000"
}

test "a frame that's inside out has the same pixels, and gives no mirror image" {
  flipped = each(
    frame_at([(600, 100), (200, 100), (50, 500), (750, 500)]),
    frame_at([(50, 500), (750, 500), (600, 100), (200, 100)]),
  )

  places = [Vector { x: 288.0, y: 164.0 }]
  expect flipped.flaw() is none and has_each(flipped, [(400, 107), (400, 108)]) == [false, true]
  expect flipped.straightened(places, :letter) == tilted_page.straightened(places, :letter)
}

type Tenths = Int where 0 <= it <= 10

// Where a camera that's tilted both ways sees a place on a square page.
fn seen(x: F64, y: F64, tilt: Vector) -> Vector {
  distance = 1.0 + tilt.x * x + tilt.y * y
  Vector { x: 9e5 + 8e6 * x + 1e6 * y, y: 7e5 - 5e5 * x + 9e6 * y } / distance
}

test "straightening undoes a camera's perspective" (x: Tenths, y: Tenths, a: Tenths, b: Tenths) {
  tilt = Vector { x: F64(a), y: F64(b) } / 10.0
  var frame = Frame.round(20_000_000, 20_000_000)
  for i, (across, down) in [(0.0, 0.0), (1.0, 0.0), (1.0, 1.0), (0.0, 1.0)] {
    frame.move(Corner.all[i], seen(across, down, tilt).rounded())
  }

  place = Vector { x: F64(x), y: F64(y) } / 10.0
  expect (frame.straightened([seen(place.x, place.y, tilt)], :square)[0] - place).length() < 1e-5
}
