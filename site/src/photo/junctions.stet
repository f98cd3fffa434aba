// Mends the junctions that thinning makes where thick lines run together.
import /site/src/input/vector { Vector }
import ./mask { Spot }
import ./runs { End, Run, ends_of }
import ./skeleton { Skeleton }

// No hole that's left in the ink can be gone round in so few pixels.
const longest_knot = 8

// Lines that cross thin to two forks with a short bridge between them. This makes those one.
pub fn with_crossings(take runs: List<Run>, skeleton: Skeleton) -> List<Run> {
  var ends = ends_of(runs), is_gone = List.filled(runs.size, false)
  for index in 0..runs.size {
    (first, last, size) = (runs[index].first(), runs[index].last(), runs[index].spots.size)
    if first == last or count_at(ends, first) < 3 or count_at(ends, last) < 3 { continue }
    if F64(size - 1) > skeleton.radius_at(first) + skeleton.radius_at(last) { continue }
    bridge = copy runs[index].spots
    is_gone[index] = true
    move_ends(edit runs, edit ends, bridge[..size / 2 + 1], index)
    move_ends(edit runs, edit ends, bridge[size / 2..].reversed(), index)
  }

  // Where there were two ways between the forks, the other is now a knot.
  for index, run in runs {
    if is_gone[index] or run.first() != run.last() or run.spots.size > longest_knot { continue }
    if edit ends.get(run.first()) is some(met) and met.size > 2 {
      met.retain(end => end.run != index)
      is_gone[index] = true
    }
  }

  without(runs, is_gone)
}

fn count_at(ends: Map<Spot, List<End>>, spot: Spot) -> Int { ends.get(spot)?.size else 0 }

// Where two lines meet in a sharp point, they thin to a fork with a tail. This takes both lines on
// to the tail's tip, which leaves just a corner.
pub fn with_points(take runs: List<Run>, skeleton: Skeleton) -> List<Run> {
  var ends = ends_of(runs), is_gone = List.filled(runs.size, false)
  for fork in ends.keys() {
    [a, b, c] = copy (ends.get(fork) else continue) else continue
    for (tail, left, right) in [(a, b, c), (b, c, a), (c, a, b)] {
      if count_at(ends, tail.opposite().spot(runs)) != 1 { continue }
      if not is_point(tail, left, right, runs, skeleton) { continue }
      spots = List.filled_by(runs[tail.run].spots.size, i => tail.spot(runs, index: i))
      is_gone[tail.run] = true
      _ = ends.swap_remove(spots[spots.size - 1])
      move_ends(edit runs, edit ends, spots, tail.run)
      break
    }
  }

  without(runs, is_gone)
}

// The tail has to lead away from both lines, taper evenly, and be no longer than their edges take
// to close in.
fn is_point(tail: End, left: End, right: End, runs: [Run], skeleton: Skeleton) -> Bool {
  (fork, tip) = (tail.spot(runs), tail.opposite().spot(runs))
  if min(runs[left.run].spots.size, runs[right.run].spots.size) <= runs[tail.run].spots.size {
    return false
  }

  (one, other) = (heading(left, runs, skeleton), heading(right, runs, skeleton))
  back = (skeleton.place(fork) - skeleton.place(tip)).unit()
  taper = max((one - other).length() / 2.0, 0.1)

  // The two radii are only known to the nearest pixel or so.
  narrowing = skeleton.radius_at(fork) - skeleton.radius_at(tip) + 1.5
  waist = skeleton.radius_at(tail.spot(runs, index: runs[tail.run].spots.size / 2))
  one.dot(other) > 0.0
    and waist + 1.5 >= (skeleton.radius_at(fork) + skeleton.radius_at(tip)) / 2.0
    and (one + other).unit().dot(back) > 0.8
    and skeleton.distance(fork, tip) <= narrowing / taper + 3.0
}

// Which way a run goes, once it's clear of the junction at this end.
fn heading(end: End, runs: [Run], skeleton: Skeleton) -> Vector {
  size = runs[end.run].spots.size
  radius = skeleton.radius_at(end.spot(runs)).to_int_clamped()
  near = min(2 * radius + 4, size / 4)
  far = min(near + max(4 * radius, 20), size / 2)
  (skeleton.place(end.spot(runs, index: far)) - skeleton.place(end.spot(runs, index: near))).unit()
}

// Lengthens each run that ends at the start of a way to the end of it, but for one that's going.
fn move_ends(edit runs: List<Run>, edit ends: Map<Spot, List<End>>, way: [Spot], going: Int) {
  for end in ends.swap_remove(way[0]) else [] {
    if end.run == going { continue }
    edit spots = runs[end.run].spots
    if end.is_first { spots.replace_range(0, 1, way.reversed()) } else { spots.extend(way[1..]) }
    ends.get_or_insert(way[way.size - 1], []).push(end)
  }
}

fn without(runs: [Run], is_gone: [Bool]) -> List<Run> {
  List.filled_by(runs.size, i => i).filter(i => not is_gone[i]).map(i => runs[i])
}
