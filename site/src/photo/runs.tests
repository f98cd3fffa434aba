import /site/src/input/vector { Vector }
import ./ink { ink_of }
import ./picture { Picture }
import ./sketch { at, blank, circle, draw, drawn, fill_box, fill_shape, line, oblong }

fn runs_of(picture: Picture) -> List<Run> { runs_in(Skeleton.of(ink_of(picture))) }

test "a loop is one ring, even with square corners" {
  picture = each(oblong(), oblong(thickness: 16.0), drawn([circle(at(99.0, 99.0), 30.0)]))
  expect runs_of(picture) is [ring] and ring.is_ring and ring.first() == ring.last()
}

test "a T is three runs from one junction" {
  runs = runs_of(drawn([line([(100, 100), (700, 100)]), line([(400, 100), (400, 400)])]))
  expect ends_of(runs).values().map(ends => ends.size).sorted() == [1, 1, 1, 3]
}

test "a line with square ends is one run, which has no hooks" {
  half = each(1.5, 3.0, 8.0)
  way = Vector.polar(1.0, each(0.0, 0.2, 0.5, 0.785, 1.3))
  (from, to, aside) = (at(50.0, 50.0), at(50.0, 50.0) + way * 90.0, at(-way.y, way.x) * half)
  var picture = blank(width: 200, height: 200)
  fill_shape(edit picture, [from - aside, to - aside, to + aside, from + aside])
  skeleton = Skeleton.of(ink_of(picture))
  [run] = runs_in(skeleton) else panic("there isn't just one run")
  expect run.spots.all(spot => skeleton.place(spot).distance_to_line(from, to) < 1.3)
  expect skeleton.distance(run.first(), run.last()) > 90.0 - 2.0 * half - 2.0
}

test "a line that turns back on itself isn't taken for a hook" {
  var picture = drawn([line([(60, 30), (20, 38)])], thickness: 12.0)
  draw(edit picture, line([(34, 21), (19, 25), (20, 38)]), thickness: 5.0)
  skeleton = Skeleton.of(ink_of(picture))
  expect runs_in(skeleton).any(run => run.spots.any(spot => skeleton.place(spot).x < 24.0))
}

test "a bump on a line is no branch, but a short tick is" {
  var picture = drawn([line([(100, 100), (700, 100)])])
  fill_box(edit picture, at(200.0, 104.0), at(3.0, 2.0))
  expect runs_of(picture).size == 1
  draw(edit picture, line([(400, 100), (400, 108)]))
  expect runs_of(picture).size == 3
}

test "a small blob is a dot or a short run" {
  var picture = blank(width: 80, height: 80)
  size = each(1.0, 7.0, 12.0, 30.0)
  if each(true, false) {
    fill_box(edit picture, at(40.0, 40.0), at(size, size))
  } else {
    draw(edit picture, [at(40.5, 40.5)], thickness: size)
  }

  expect runs_of(picture) is [run] and run.spots.size <= 4
}
