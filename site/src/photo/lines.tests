import math { tau }
import random
import /site/src/rules/geometry { Point }
import ./ink { ink_of }
import ./nearness { in_pixels }
import ./picture { Picture }
import ./skeleton { patch_count }
import ./sketch {
  at, bar, linocut, blank, circle, closed, draw, drawn, fill_box, fill_shape, line, oblong,
}
import ./smoothing { sharpest_turn }

fn outlines_of(picture: Picture) -> List<Outline> { lines_in(ink_of(picture)).map(in_pixels) }

fn gap(place: Vector, outlines: [Outline]) -> F64 {
  outlines
      .flat_map(it => {
        List.filled_by(it.size, i => place.distance_to_line(it[max(i - 1, 0)], it[i]))
      })
      .min()
    else F64.infinity()
}

// Places every half pixel or less along a line.
fn along(outline: [Vector]) -> List<Vector> {
  List.filled_by(outline.size, i => i).flat_map(i => {
    (from, to) = (outline[max(i - 1, 0)], outline[i])
    steps = (2.0 * (to - from).length()).to_int_clamped() + 1
    List.filled_by(steps, step => from + (to - from) * (F64(step + 1) / F64(steps)))
  })
}

test "a circle is one smooth loop" {
  (middle, radius) = (each(at(400.0, 300.0), at(400.3, 299.5)), each(200.0, 25.0, 70.0, 280.0))
  [ring] = outlines_of(drawn([circle(middle, radius)], thickness: each(6.0, 1.5, 16.0)))
    else panic("it isn't one line")
  expect ring.first() == ring.last() and ring.size <= 200 and sharpest_turn(ring) <= 20.0
  expect along(ring).all(place => (place - middle).length().is_near(radius, 2.0))
}

test "a T is three straight lines that meet, and reach its ends" {
  outlines = outlines_of(drawn([line([(100, 100), (700, 100)]), line([(400, 100), (400, 400)])]))
  expect outlines.map(it => it.size) == [2, 2, 2]
  expect outlines[0].any(place => outlines.all(it => it.has(place)))
  for end in line([(100, 100), (700, 100), (400, 400), (400, 100)]) {
    expect outlines.flatten().any(place => (place - end).length() < 2.0)
  }
}

type Sides = Int where 3 <= it <= 6
type Thickness = Int where 2 <= it <= 16

test "a polygon is one loop of few points, whether it's drawn or filled" (
  sides: Sides,
  thickness: Thickness,
  tilt: u8,
  is_filled: Bool,
) {
  corners = List.filled_by(sides, i => {
    at(150.3, 150.6) + Vector.polar(130.0, F64(tilt) + tau * F64(i) / F64(sides))
  })

  var picture = blank(width: 300, height: 300)
  edges = corners + corners[..1]
  if is_filled {
    fill_shape(edit picture, corners)
  } else {
    draw(edit picture, edges, thickness: F64(thickness))
  }

  [ring] = outlines_of(picture) else panic("it isn't one line")
  expect ring.first() == ring.last() and ring.size <= 20
  expect along(ring).all(place => gap(place, [edges]) < 2.0)
  expect corners.all(corner => gap(corner, [ring]) < 3.0)
}

test "a filled shape's hole is outlined too, and so is a sharp point" {
  var picture = blank()
  fill_shape(edit picture, line([(100, 100), (700, 220), (100, 340)]))
  fill_box(edit picture, at(200.0, 220.0), at(50.0, 50.0), grey: 255)
  outlines = outlines_of(picture)
  expect outlines.size == 2 and outlines.all(it => it.first() == it.last() and it.size <= 8)
}

test "a slit in a filled shape has no spike at either end" {
  (corners, overrun) =
    each((sketch.slit, 3.0), (bar(at(400.0, 220.0), at(440.0, 380.0), 5.0, 5.0), 4.0))
  [edge, ring] = outlines_of(linocut([corners])) else panic("there aren't two lines")
  expect edge.first() == edge.last() and ring.first() == ring.last()
  heights = ring.map(place => place.y).sorted()
  expect heights[0].is_near(220.0, overrun) and heights[heights.size - 1].is_near(380.0, overrun)
}

test "slits that are close to each other, or to the shape's edge, each have their own outline" {
  slits = [110.0, 400.0, 414.0, 436.0].map(x => bar(at(x, 220.0), at(x + 3.0, 380.0), 4.0, 4.0))
  outlines = outlines_of(linocut(slits))
  expect outlines.size == 5
  for corners in slits {
    edges = [corners + corners[..1]]
    expect outlines.any(ring => along(ring).all(place => gap(place, edges) <= 3.0))
  }
}

test "hatching beside a filled shape is still lines, and so is a bar across a wide gap" {
  var picture = linocut([line([(300, 250), (400, 250), (400, 350), (300, 350)])])
  draw(edit picture, line([(350, 240), (350, 360)]))
  draw(edit picture, line([(690, 200), (760, 200), (760, 296), (690, 296)]))
  for row in 1..6 {
    draw(edit picture, line([(690, 200 + 16 * row), (760, 200 + 16 * row)]))
  }

  outlines = outlines_of(picture)
  expect line([(350, 300), (730, 216), (730, 248)]).all(middle => gap(middle, outlines) < 1.0)
}

test "a line that leaves a filled shape meets its outline" {
  var picture = drawn([line([(200, 300), (700, 330)])], thickness: each(2.0, 6.0, 16.0))
  draw(edit picture, [at(200.0, 300.0)], thickness: 120.0)
  [stick, ring] = outlines_of(picture).sorted_by(it => it.size) else panic("there aren't two lines")
  expect stick.size <= 4 and ring.first() == ring.last() and stick.has(ring[0])
}

// How many separate pieces some lines make, if they're joined just where their ends are the same.
fn piece_count(outlines: [Outline]) -> Int {
  var pieces = List<Outline>()
  for outline in outlines {
    ends = [outline[0], outline[outline.size - 1]]
    joined = pieces.filter(piece => ends.any(end => piece.has(end))).flatten()
    pieces.retain(piece => not ends.any(end => piece.has(end)))
    pieces.push(joined + ends)
  }

  pieces.size
}

fn has_ink_within_two(place: Vector, ink: Mask) -> Bool {
  middle = place.rounded()
  List.filled_by(25, i => Point { x: middle.x + i % 5 - 2, y: middle.y + i / 5 - 2 }).any(pixel => {
    ink.has_pixel(pixel) and (Vector.of(pixel) + at(0.5, 0.5) - place).length() <= 2.0
  })
}

fn has_paper_within_three(place: Vector, ink: Mask) -> Bool {
  middle = place.rounded()
  List.filled_by(49, i => Point { x: middle.x + i % 7 - 3, y: middle.y + i / 7 - 3 }).any(pixel => {
    not ink.has_pixel(pixel) and (Vector.of(pixel) + at(0.5, 0.5) - place).length() <= 3.0
  })
}

// All of the ink is one filled shape, so every line is an outline, and has to be beside paper.
fn checked_outlines(gaps: [List<Vector>]) -> List<Outline> {
  var picture = blank(width: 300, height: 300)
  fill_box(edit picture, at(150.0, 150.0), at(260.0, 260.0))
  for corners in gaps { fill_shape(edit picture, corners, grey: 255) }
  (ink, outlines) = (ink_of(picture), outlines_of(picture))
  expect outlines.flat_map(it => along(it)).all(place => has_paper_within_three(place, ink))
  outlines
}

type Tenths = Int where 0 <= it <= 400
type Length = Int where 10 <= it <= 140

// With no length, it runs out through the shape's edge.
test "a gap's outline keeps within 3 pixels of it, whatever its width, taper and slope" (
  width: Tenths,
  last_width: Tenths?,
  length: Length?,
  tilt: u8,
) {
  way = Vector.polar(1.0, F64(tilt))
  from = at(150.3, 150.6) - way * 70.0
  to = from + way * F64(length else 300)
  widths = [width, last_width else width].map(it => F64(it) / 10.0)
  _ = checked_outlines([bar(from, to, widths[0], widths[1])])
}

test "a point of ink is outlined though there's more of the shape just across a gap" {
  (from, way) = (at(150.3, 150.6), Vector.polar(1.0, 238.0))
  _ = checked_outlines([bar(from - way * 70.0, from + way * 230.0, 20.8, 0.7)])
  arms = [135.0, 165.0].map(x => bar(at(150.0, 200.0), at(x, 90.0), 18.0, 18.0))
  expect checked_outlines(arms).size == 2
}

test "a hairline gap is outlined out to the shape's edge, though ink touches across it" {
  (from, way) = (at(150.3, 150.6), Vector.polar(1.0, 2.0))
  _ = checked_outlines([bar(from - way * 70.0, from + way * 230.0, 1.2, 1.2)])
}

test "slits' outlines keep within 3 pixels of them, however they crowd and cross" (seed: u32) {
  var rng = random.new(seed)
  slits = List.filled_by(rng.between(2, 9), _ => {
    from = at(110.0 + 80.0 * rng.float(), 110.0 + 80.0 * rng.float())
    to = from + Vector.polar(15.0 + 45.0 * rng.float(), tau * rng.float())
    bar(from, to, 2.0 + 4.0 * rng.float(), 6.0 * rng.float())
  })

  _ = checked_outlines(slits)
}

test "a gap's corners are sharp" (sides: Sides, tilt: u8, is_narrow: Bool) {
  corners = List.filled_by(sides, i => {
    place = Vector.polar(80.0, tau * F64(i) / F64(sides))
    at(150.3, 150.6) + at(place.x, place.y * if is_narrow { 0.6 } else { 1.0 }).turned(F64(tilt))
  })

  [_, ring] = checked_outlines([corners]) else panic("there aren't two lines")
  expect ring.size <= 20 and corners.all(corner => ring.any(it => (it - corner).length() < 3.0))
}

// No ink may be further from a line than the ink round it is thick, give or take a few pixels.
fn shortfall(ink: Mask, outlines: [Outline]) -> F64 {
  skeleton = Skeleton.of(ink)
  middles = skeleton.mask.spots().map(spot => (skeleton.place(spot), skeleton.radius_at(spot)))
  ink.spots()
      .filter(spot => spot % 3 == 0)
      .map(spot => {
        distance = gap(ink.middle_of(spot), outlines)
        if distance <= 4.0 { return 0.0 }
        near = middles.filter(((middle, _)) => (middle - ink.middle_of(spot)).length() < 25.0)
        distance - 2.0 * max(near.map(it => it.1).max() else 0.0, skeleton.radius_at(spot)) - 4.0
      })
      .max()
    else 0.0
}

// Lines of every thickness, straight and curved, which cross and run off the picture.
fn scribble(seed: u32) -> Picture {
  var rng = random.new(seed), picture = blank(width: 240, height: 200)
  strokes = List.filled_by(rng.between(1, 8), _ => {
    var places = [at(240.0 * rng.float(), 200.0 * rng.float())].list()
    var angle = tau * rng.float()
    (bend, length) = if rng.chance(0.5) { (0.1 * rng.float(), 2.0) } else { (3.0, 50.0) }
    for _ in 0..(300.0 * rng.float() / length).to_int_clamped() {
      angle += bend * (2.0 * rng.float() - 0.3)
      places.push(places[places.size - 1] + Vector.polar(length, angle))
    }

    (places, 1.5 + 14.5 * rng.float())
  })

  for (places, thickness) in strokes { draw(edit picture, places, thickness: thickness) }
  picture
}

fn check_scribble(seed: u32) {
  picture = scribble(seed)
  (ink, outlines) = (ink_of(picture), outlines_of(picture))
  expect outlines.flat_map(it => along(it)).all(place => has_ink_within_two(place, ink))

  // The rim of a gap in a filled shape is a patch of its own.
  expect piece_count(outlines) == patch_count(Skeleton.of(ink).hollow)
  expect shortfall(ink, outlines) <= 0.0
}

test "nothing of a scribble is invented or lost, and what touches stays joined" (seed: u32) {
  check_scribble(seed)
}

test "no ink is lost by cutting a corner, wearing a taper short, or taking a stub for a point" {
  check_scribble(each(1264, 524290, 1479480678))
}

test "a scribble that runs into a blot has a loop for each of the blot's two gaps" {
  check_scribble(262152)
  picture = scribble(262152)
  expect piece_count(outlines_of(picture)) == patch_count(ink_of(picture)) + 2
}

test "a star is one loop that reaches its points" (thickness: Thickness, tilt: u8) {
  corners = List.filled_by(10, i => {
    at(150.0, 150.0)
      + Vector.polar(if i % 2 == 0 { 130.0 } else { 50.0 }, F64(tilt) + tau * F64(i) / 10.0)
  })

  var picture = blank(width: 300, height: 300)
  draw(edit picture, corners + corners[..1], thickness: F64(thickness))
  [ring] = outlines_of(picture) else panic("it isn't one line")
  expect ring.first() == ring.last() and corners.all(corner => gap(corner, [ring]) < 4.0)
}

test "nothing is invented or lost in noise" (seed: u32, density: u8) {
  var rng = random.new(seed), ink = Mask.empty(40, 30)
  for i in 0..40 * 30 {
    if rng.below(256) < density { ink.add(ink.spot(i % 40, i / 40)) }
  }

  outlines = lines_in(ink).map(in_pixels)
  expect outlines.flat_map(it => along(it)).all(place => has_ink_within_two(place, ink))
  expect shortfall(ink, outlines) <= 0.0
}

test "nothing is invented in noise round a filled shape, or deep inside it" (
  seed: u32,
  density: u8,
) {
  var rng = random.new(seed), ink = Mask.empty(60, 60)
  for i in 0..60 * 60 {
    (x, y) = (i % 60, i / 60)
    if (10 <= x < 50 and 10 <= y < 50) or rng.below(256) < density { ink.add(ink.spot(x, y)) }
  }

  places = lines_in(ink).flat_map(line => along(in_pixels(line)))
  expect places.all(place => has_ink_within_two(place, ink))
  expect places.all(place => (place - at(30.0, 30.0)).length() > 16.0)
}

test "a triangle with mitred corners is one loop, which has no whiskers" (
  thickness: Thickness,
  tilt: u8,
) {
  (middle, half) = (at(200.0, 200.0), F64(thickness) / 2.0)
  var picture = blank(width: 400, height: 400)
  ways = [0.0, 2.0, 4.4].map(angle => Vector.polar(1.0, F64(tilt) + angle))
  for (inradius, grey) in [(50.0 + half, u8(0)), (50.0 - half, u8(255))] {
    sketch.paint(edit picture, at(0.0, 0.0), at(400.0, 400.0), grey, place => {
      ways.all(way => (place - middle).dot(way) <= inradius)
    })
  }

  expect outlines_of(picture) is [ring] and ring.first() == ring.last() and ring.size <= 20
}
