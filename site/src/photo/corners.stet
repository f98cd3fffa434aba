// Thinning rounds a corner, and dents a line where another joins it. This finds where they belong.
import /site/src/input/vector { Vector }
import ./mask { Mask, Spot }
import ./nearness { Reach, allowance, keeps_to, leeway, line_through, pace, per_pixel }
import ./runs { End, Run }
import ./skeleton { Skeleton }

// In radians, which is about 30 degrees.
const gentlest_corner = 0.52

// With this reach, which is 49, the check looks for ink within half a pixel.
const on_ink = per_pixel / 2 + allowance

// With this one, 78, it looks for a filled shape's rim within about a pixel, which leaves room for
// a sharp point. It can't be more, since the finished line has to pass with `leeway` too. That
// check's stops can be half a pace from this one's, and each check rounds its stops by up to 1.
const by_rim = leeway - pace / 2 - 2

pub fn split_at_corners(run: Run, skeleton: Skeleton) -> List<Run> {
  corners = corners_in(run, skeleton)
  first = corners.first() else return [run]
  spots = if run.is_ring { run.spots + run.spots[1..] } else { run.spots }
  last = run.spots.size - 1
  cuts: List<Int> = if run.is_ring { corners + [first + last] } else { [0] + corners + [last] }
  List.filled_by(cuts.size - 1, i => Run { spots: spots[cuts[i]..cuts[i + 1] + 1].list() })
}

// A curve turns twice as far if it's followed twice as far, and a corner turns hardly any further.
fn corners_in(run: Run, skeleton: Skeleton) -> List<Int> {
  last = run.spots.size - 1
  span = max((1.5 * run.mean_radius(skeleton)).to_int_clamped() + 4, 8)
  (from, to) = if run.is_ring { (0, last) } else { (2 * span, last - 2 * span + 1) }
  if last < 4 * span { return [] }

  places = run.spots.map(spot => skeleton.place(spot))
  turns = List.filled_by(last, i => turn_at(places, i, span))
  var corners = List<Int>()
  for i in from..to {
    if turns[i] < gentlest_corner or turn_at(places, i, 2 * span) > 1.3 * turns[i] { continue }
    nearby = List.filled_by(2 * span + 1, step => (i - span + step).floor_mod(last))
    if nearby.all(it => (turns[it], -it) <= (turns[i], -i)) { corners.push(i) }
  }

  corners
}

fn turn_at(places: [Vector], index: Int, span: Int) -> F64 {
  last = places.size - 1
  before = places[index] - places[(index - span).floor_mod(last)]
  after = places[(index + span) % last] - places[index]
  before.cross(after).atan2(before.dot(after)).abs()
}

// The place where some runs meet, and how many of each one's spots give way to a straight line.
pub data Meeting { place: Vector, skips: List<Int> }

pub fn meeting_of(ends: [End], runs: [Run], skeleton: Skeleton, ink: Mask) -> Meeting {
  spot = ends[0].spot(runs)
  unmoved = Meeting { place: skeleton.place(spot), skips: ends.map(_ => 0) }
  if ends.size == 1 { return unmoved }
  skips = ends.map(end => clear_of_others(end, ends, runs, skeleton))
  starts = List.filled_by(ends.size, i => ends[i].spot(runs, index: skips[i]))
  aims = List.filled_by(ends.size, i => aim_of(ends[i], skips[i], runs, skeleton))
  crossing = crossing_of(aims.filter_map(it => it), unmoved.place)

  // The runs belong where their lines cross. But a thin gap's sides cross far inside the shape
  // that's round it, so they meet as near to there as they can while keeping by its rim.
  furthest = if suits(crossing, spot, starts, skeleton, ink) { crossing } else { unmoved.place }
  spots = [spot] + starts
  place = places_along(furthest, unmoved.place).first_where(it => {
    reaches(it, spots, skeleton.hollow, by_rim) and suits(it, spot, starts, skeleton, ink)
  }) else return unmoved

  Meeting { place, skips }
}

// Places under a quarter of a pixel apart, from one end of a straight line to the other.
fn places_along(from: Vector, to: Vector) -> List<Vector> {
  if from == to { return [from] }
  steps = (4.0 * (from - to).length()).to_int_clamped() + 1
  List.filled_by(steps + 1, step => from + (to - from) * (F64(step) / F64(steps)))
}

// Straight lines from a place to the runs' starts have to keep on the ink, not double back, and
// leave none of the junction's own ink behind.
fn suits(place: Vector, junction: Spot, starts: [Spot], skeleton: Skeleton, ink: Mask) -> Bool {
  (old_place, ends) = (skeleton.place(junction), starts.map(start => skeleton.place(start)))
  radius = starts.map(start => skeleton.radius_at(start)).max() else 0.0
  slack = 2.0 * radius + 2.0 - skeleton.radius_at(junction)
  ends.any(end => old_place.distance_to_line(place, end) <= max(slack, 1.0))
    and ends.all(end => (end - place).dot(end - old_place) >= 0.0)
    and reaches(place, [junction] + starts, ink, on_ink)
}

// Whether the straight lines from a place to some spots all keep to a mask.
fn reaches(place: Vector, spots: [Spot], mask: Mask, reach: Reach) -> Bool {
  spots.all(spot => keeps_to(line_through([place, mask.middle_of(spot)]), mask, reach))
}

// How far a run goes before its ink is well clear of the others'. It's never past its middle.
fn clear_of_others(end: End, ends: [End], runs: [Run], skeleton: Skeleton) -> Int {
  most = (runs[end.run].spots.size - 1) / 2
  for index in 0..most {
    spot = end.spot(runs, index: index)
    is_clear = ends.all(other => {
      beside = other.spot(runs, index: min(index, runs[other.run].spots.size - 1))
      other == end
        or skeleton.distance(spot, beside)
          > skeleton.radius_at(spot) + skeleton.radius_at(beside) + 2.0
    })

    if is_clear {
      return min(index + (skeleton.radius_at(spot) / 2.0).to_int_clamped(), most)
    }
  }

  most
}

// A straight line through a place.
data Aim { through: Vector, way: Vector }

// The line that a run follows after some spots, judged over the longest stretch that's straight.
fn aim_of(end: End, skip: Int, runs: [Run], skeleton: Skeleton) -> Aim? {
  room = runs[end.run].spots.size - skip
  for longest in [64, 32, 16, 8] {
    size = min(longest, room)
    if size < 6 { return none }
    places = List.filled_by(size, i => skeleton.place(end.spot(runs, index: skip + i)))
    (near, far) = (mean_of(places[..size / 2]), mean_of(places[size / 2..]))
    way = (far - near).unit()
    if places.all(place => (place - near).cross(way).abs() < 0.9) {
      return Aim { through: near, way }
    }
  }

  none
}

fn mean_of(places: [Vector]) -> Vector {
  var sum = Vector {}
  for place in places { sum += place }
  sum / F64(places.size)
}

// The place that's nearest to all the lines, by least squares. A slight pull toward `start` settles
// it if they're parallel.
fn crossing_of(aims: [Aim], start: Vector) -> Vector {
  var across = Vector { x: 0.002 }, down = Vector { y: 0.002 }, pull = Vector {}
  for aim in aims {
    normal = Vector { x: -aim.way.y, y: aim.way.x }
    across += normal * normal.x
    down += normal * normal.y
    pull += normal * normal.dot(aim.through - start)
  }

  start + Vector { x: pull.cross(down), y: across.cross(pull) } / across.cross(down)
}
