import /site/src/rules/drawing { bounds_of }
import ./frame { frame_at, tilted_page }
import ./sketch { at, blank, circle, dotted, drawn, fill_box, line, oblong, shaded }

fn first_controls(picture: Picture) -> Controls {
  Controls { frame: Frame.round(picture.width, picture.height) }
}

fn drawing_in(tracing: Reading) -> Drawing {
  :found(drawing) = tracing.outcome else panic("it was refused")
  drawing
}

// Whether it's this many centimetres tall, to within 2%, if it's 120 wide.
fn is_tall(drawing: Drawing, height: F64) -> Bool {
  box = bounds_of(drawing.segments()) else panic("it's empty")
  (120.0 * F64(box.height()) / F64(box.width())).is_near(height, height * 0.02)
}

fn is_one_loop(drawing: Drawing) -> Bool {
  drawing.strokes is [stroke] and stroke.points.first() == stroke.points.last()
}

test "the oblong is one closed stroke through its corners" {
  picture = oblong(thickness: each(6.0, 2.0, 16.0))
  drawing = drawing_in(trace_picture(picture, first_controls(picture)))
  expect is_one_loop(drawing) and drawing.point_count() == 5 and is_tall(drawing, 60.0)
}

test "paper that fades is still paper" {
  picture = sketch.oblong_on_fading_paper()
  drawing = drawing_in(trace_picture(picture, first_controls(picture)))
  expect is_one_loop(drawing) and is_tall(drawing, 60.0)
  expect trace_picture(picture, Controls { ..first_controls(picture), contrast: 70 }).outcome
    == refusal(:no_lines)
}

test "specks are counted, and don't count toward the size" {
  picture = sketch.oblong_with_specks()
  (specks, count, strokes, height) = each((6, 3, 1, 60.0), (4, 3, 1, 60.0), (3, 0, 4, 88.4))
  tracing = trace_picture(picture, Controls { ..first_controls(picture), specks })
  expect tracing.left_out == :specks(count) and drawing_in(tracing).strokes.size == strokes
  expect is_tall(drawing_in(tracing), height)
}

test "a page on a table is cropped, or straightened to an upright oblong" {
  (shape, height) = each(
    (PageShape.as_seen, 77.1),
    (PageShape.a_series, 84.9),
    (PageShape.letter, 92.7),
    (PageShape.square, 120.0),
  )
  drawing =
    drawing_in(trace_picture(sketch.page_on_table(), Controls { frame: tilted_page, shape }))
  expect is_one_loop(drawing) and is_tall(drawing, height)
  is_upright = drawing.segments().all(side => {
    run = side.to.minus(side.from)
    100 * min(run.x.abs(), run.y.abs()) <= max(run.x.abs(), run.y.abs())
  })

  expect is_upright == (shape != :as_seen)
}

test "a crossed frame is refused" {
  frame = frame_at([(600, 100), (200, 100), (750, 500), (50, 500)])
  expect trace_picture(sketch.page_on_table(), Controls { frame }).outcome
    == refusal(:flawed(:crossed))
}

// What becomes of the circle's and the T's pixels is in lines.tests.
test "a circle, a filled oblong and a T have their sizes" {
  var filled = blank()
  fill_box(edit filled, at(400.0, 300.0), at(240.0, 120.0))
  (picture, strokes, height) = each(
    (drawn([circle(at(400.0, 300.0), 200.0)]), 1, 120.0),
    (filled, 1, 60.0),
    (drawn([line([(100, 100), (700, 100)]), line([(400, 100), (400, 400)])]), 3, 60.0),
  )

  drawing = drawing_in(trace_picture(picture, first_controls(picture)))
  expect drawing.strokes.size == strokes and is_tall(drawing, height)
  expect is_one_loop(drawing) == (strokes == 1)
}

test "40,000 specks are no lines, or too many points" {
  set_time_limit(120s)
  picture = dotted()
  expect trace_picture(picture, first_controls(picture))
    == Reading { outcome: refusal(:no_lines), left_out: :specks(40_000) }
  expect trace_picture(picture, Controls { ..first_controls(picture), specks: 0 }).outcome
    == refusal(:too_many_points)
}

test "30,000 points are all kept, and one more is refused" {
  rows = each(150, 151)
  picture = shaded(blank(width: 600, height: 3 * rows), (x, y, _) => {
    if x % 3 == 1 and y % 3 == 1 and (y < 450 or x == 1) { 0 } else { 255 }
  })

  tracing = trace_picture(picture, Controls { ..first_controls(picture), specks: 0 })
  if rows == 150 {
    expect drawing_in(tracing).point_count() == 30_000
  } else {
    expect tracing.outcome == refusal(:too_many_points)
  }
}

test "one dot is no line" {
  var picture = blank()
  fill_box(edit picture, at(99.5, 99.5), at(9.0, 9.0))
  expect trace_picture(picture, first_controls(picture)).outcome == refusal(:no_lines)
}

type Side = Int where 1 <= it <= 40

test "any picture and controls give a drawing or a refusal" (
  width: Side,
  height: Side,
  greys: List<u8>,
  corners: [(Int, Int); 4],
  is_moved: Bool,
  shape: PageShape,
  contrast: Contrast,
) {
  picture = shaded(blank(width: width, height: height), (x, y, _) => {
    greys.get((x / 2 + 7 * y) % (greys.size + 1)) else 255
  })

  moved = frame_at(corners, width: width, height: height)
  frame = if is_moved { moved } else { Frame.round(width, height) }
  if trace_picture(picture, Controls { frame, shape, contrast, specks: 0 }).outcome
      is :found(drawing) {
    expect drawing.point_count() >= 2
  }
}
