// A skeleton as runs of pixels, each from an end or a junction to the next.
import ./mask { Mask, Spot }
import ./skeleton { Skeleton }

// Each spot touches the one before. A ring is a loop that meets nothing, and ends where it began.
pub data Run { spots: List<Spot>, is_ring: Bool = false } where spots.size > 0

pub fn Run.first(self) -> Spot { @spots[0] }
pub fn Run.last(self) -> Spot { @spots[@spots.size - 1] }

pub fn Run.mean_radius(self, skeleton: Skeleton) -> F64 {
  @spots.sum(spot => skeleton.radius_at(spot)) / F64(@spots.size)
}

// One end of a run, which is given by its index.
pub data End { run: Int, is_first: Bool }

pub fn End.opposite(self) -> End { End { run: @run, is_first: not @is_first } }

// The spot that's this far in from an end.
pub fn End.spot(self, runs: [Run], index: Int = 0) -> Spot {
  spots = runs[@run].spots
  spots[if @is_first { index } else { spots.size - 1 - index }]
}

// The ends that are at each spot.
pub fn ends_of(runs: [Run]) -> Map<Spot, List<End>> {
  var ends = Map<Spot, List<End>>()
  for index, run in runs {
    if run.is_ring { continue }
    ends.get_or_insert(run.first(), []).push(End { run: index, is_first: true })
    ends.get_or_insert(run.last(), []).push(End { run: index, is_first: false })
  }

  ends
}

pub fn runs_in(skeleton: Skeleton) -> List<Run> {
  var mask = copy skeleton.mask

  // How far the whiskers that were cut from a spot reached. Without it, a real branch could be
  // taken a whisker at a time.
  var reaches = Map<Spot, F64>()
  loop {
    runs = walked(mask)
    whiskers = runs.filter_map(run => whisker(run, mask, skeleton, reaches))
    if whiskers.is_empty() {
      return runs.map(run => trimmed(run, mask, skeleton, reaches))
    }

    for Whisker { root, spots, reach } in whiskers {
      for spot in spots { mask.remove(spot) }
      reaches[root] = max(reach, reaches.get(root) else 0.0)
    }
  }
}

// A pixel isn't linked to one at its corner if there's a way round by a side.
fn links(mask: Mask, spot: Spot) -> List<Spot> {
  steps = mask.steps()
  var found = List<Spot>()
  for i, step in steps {
    if not mask.has(spot + step) { continue }
    if i % 2 == 0 or not (mask.has(spot + steps[i - 1]) or mask.has(spot + steps[(i + 1) % 8])) {
      found.push(spot + step)
    }
  }

  found
}

fn walked(mask: Mask) -> List<Run> {
  var unwalked = copy mask, runs = List<Run>()
  for start in mask.spots() {
    ways = links(mask, start)
    if ways.size == 2 { continue }
    unwalked.remove(start)
    if ways.is_empty() { runs.push(Run { spots: [start] }) }
    for next in ways {
      if unwalked.has(next) {
        runs.push(Run { spots: followed(start, next, mask, edit unwalked) })
      }
    }
  }

  for start in unwalked.spots() {
    if not unwalked.has(start) { continue }
    spots = followed(start, links(mask, start)[0], mask, edit unwalked)
    runs.push(Run { spots, is_ring: true })
  }

  runs
}

fn followed(start: Spot, next: Spot, mask: Mask, edit unwalked: Mask) -> List<Spot> {
  var spots: List<Spot> = [start, next]
  loop {
    (before, spot) = (spots[spots.size - 2], spots[spots.size - 1])
    [a, b] = links(mask, spot) else return spots
    if spot == start { return spots }
    unwalked.remove(spot)
    spots.push(if a == before { b } else { a })
  }
}

// A bump or a corner on a line's edge grows a branch that hardly leaves the line.
data Whisker { root: Spot, spots: List<Spot>, reach: F64 }

fn whisker(run: Run, mask: Mask, skeleton: Skeleton, reaches: Map<Spot, F64>) -> Whisker? {
  root = match (links(mask, run.first()).size, links(mask, run.last()).size) {
    (1, 3..=8) => run.last()
    (3..=8, 1) => run.first()
    else => return none
  }

  spots = run.spots.filter(spot => spot != root)
  reach = reach_of(spots, root, skeleton, reaches)
  if reach > corner_reach(root, skeleton) { none } else { Whisker { root, spots, reach } }
}

// How far the ink round some spots reaches from another.
fn reach_of(spots: [Spot], root: Spot, skeleton: Skeleton, reaches: Map<Spot, F64>) -> F64 {
  spots
      .map(
        spot => skeleton.distance(root, spot) + (reaches.get(spot) else skeleton.radius_at(spot))
      )
      .max()
    else 0.0
}

// The furthest that a corner of a line reaches from a spot in its middle.
fn corner_reach(spot: Spot, skeleton: Skeleton) -> F64 {
  radius = skeleton.radius_at(spot)
  radius + max(0.5 * radius + 1.5, 3.0)
}

// A blunt end can thin to a hook that runs out to one of its corners.
fn trimmed(run: Run, mask: Mask, skeleton: Skeleton, reaches: Map<Spot, F64>) -> Run {
  from = if links(mask, run.first()).size == 1 { hook(run.spots, skeleton, reaches) } else { 0 }
  rest = run.spots[from..]
  cut = if links(mask, run.last()).size == 1 { hook(rest.reversed(), skeleton, reaches) } else { 0 }
  spots = rest[..rest.size - cut]

  // A branch that's all hook is the point of a sharp corner, and its stump would be a whisker.
  is_stump = [run.first(), run.last()].any(end => {
    links(mask, end).size > 2 and F64(spots.size) <= skeleton.radius_at(end) + 1.0
  })

  if is_stump { run } else { Run { ..run, spots: spots.list() } }
}

// Along a hook the ink deepens much faster than it does on a line that tapers.
fn hook(spots: [Spot], skeleton: Skeleton, reaches: Map<Spot, F64>) -> Int {
  var length = 0.0, best = 0, best_gain = skeleton.radius_at(spots[0])
  for i in 1..min(spots.size, 30) {
    length += skeleton.distance(spots[i - 1], spots[i])
    gain = skeleton.radius_at(spots[i]) - 0.4 * length
    if gain > best_gain
        and reach_of(spots[..i], spots[i], skeleton, reaches) <= corner_reach(spots[i], skeleton) {
      (best, best_gain) = (i, gain)
    }
  }

  best
}
