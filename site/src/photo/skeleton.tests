import random
import /site/src/rules/geometry { Point }
import ./ink { ink_of }
import ./picture { Picture }
import ./sketch { at, blank, draw, fill_box, line }

fn places_in(picture: Picture) -> List<Vector> {
  mask = Skeleton.of(ink_of(picture)).mask
  mask.spots().map(spot => mask.middle_of(spot))
}

test "ink is thinned to its middle up to 32 pixels thick, and to its rim from 37" {
  thickness = each(1.0, 2.0, 7.0, 16.0, 32.0, 37.0, 40.0, 90.0)
  run = Vector.polar(100.0, each(0.0, 0.1, 0.4, 0.785, 1.2, 1.5708))
  (from, to) = (at(200.3, 200.3) - run, at(200.3, 200.3) + run)
  var picture = blank(width: 400, height: 400)
  draw(edit picture, [from, to], thickness: thickness)
  along = places_in(picture).filter(place => (place - at(200.0, 200.0)).length() < 80.0)
  expected = if thickness < 35.0 { 0.0 } else { thickness / 2.0 - 0.5 }
  expect along.size > 100
  expect along.all(place => place.distance_to_line(from, to).is_near(expected, 1.0))
}

test "a filled shape keeps its corners, and the lines that meet it are thinned" {
  var picture = blank(width: 300, height: 100)
  for x in [50.0, 170.0] { fill_box(edit picture, at(x, 50.0), at(60.0, 60.0)) }
  draw(edit picture, line([(50, 50), (280, 50)]), thickness: 16.0)
  places = places_in(picture)
  expect places.has(at(21.5, 20.5)) and places.has(at(199.5, 78.5))
  for x in [110.5, 220.5] { expect places.count(place => place.x == x) == 1 }
}

test "a pinhole is filled, but not a gap at the picture's edge or a wider hole" {
  var picture = blank(width: 60, height: 20)
  fill_box(edit picture, at(30.0, 10.0), at(60.0, 10.0))
  for (x, size) in [(1.0, 2.0), (20.0, 2.0), (40.0, 3.0), (59.0, 2.0)] {
    fill_box(edit picture, at(x, 10.0), at(size, size), grey: 255)
  }

  filled = without_pinholes(ink_of(picture))
  expect [0, 20, 40, 59].map(x => filled.has_pixel(Point { x, y: 10 }))
    == [false, true, false, false]
}

pub fn patch_count(take mask: Mask) -> Int {
  var count = 0
  for spot in mask.spots() {
    if mask.has(spot) and mask.take_patch(spot).size > 0 { count += 1 }
  }

  count
}

// Euler's count of patches less holes, times four, from the squares of four cells.
fn patches_less_holes(mask: Mask) -> Int {
  down = mask.stride()
  List.filled_by(mask.cells.size - down - 1, i => i).sum(spot => {
    match [0, 1, down + 1, down].map(step => mask.has(spot + step)) {
      [true, false, true, false] | [false, true, false, true] => -2
      four => [0, 1, 0, -1, 0][four.count(it => it)]
    }
  })
}

test "thinning keeps every patch and every loop" (seed: u32, density: u8) {
  var rng = random.new(seed), ink = Mask.empty(24, 16)
  for i in 0..24 * 16 {
    if rng.below(256) < density { ink.add(ink.spot(i % 24, i / 24)) }
  }

  (before, after) = (without_pinholes(ink), Skeleton.of(ink).mask)
  expect after.spots().all(spot => before.has(spot))
  expect patch_count(after) == patch_count(before)
  expect patches_less_holes(after) == patches_less_holes(before)
}
