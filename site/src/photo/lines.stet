// From a picture's ink to smooth lines, each from an end or a junction to the next.
import /site/src/input/outline { Outline }
import /site/src/input/vector { Vector }
import ./corners { Meeting, meeting_of, split_at_corners }
import ./junctions { with_crossings, with_points }
import ./mask { Mask, Spot }
import ./nearness { Line, is_near_ink, keeps_to, leeway, line_through }
import ./runs { End, Run, ends_of, runs_in }
import ./skeleton { Skeleton }
import ./smoothing { smooth }

pub fn lines_in(ink: Mask) -> List<Line> {
  claim every line in result { is_near_ink(line, ink, leeway) }
  claim every line in result { is_near_ink(line, Skeleton.of(ink).hollow, leeway) }

  layout = Layout.of(ink)
  layout.routes().map(route => layout.line_along(route, ink))
}

// The runs go from one end, corner or junction to the next.
data Layout {
  skeleton: Skeleton,
  runs: List<Run>,
  ends: Map<Spot, List<End>>,
  meetings: Map<Spot, Meeting>,
}

fn Layout.of(ink: Mask) -> Layout {
  skeleton = Skeleton.of(ink)
  whole = with_crossings(runs_in(skeleton), skeleton)
  runs = with_points(whole.flat_map(run => split_at_corners(run, skeleton)), skeleton)
  ends = ends_of(runs)
  var meetings = Map<Spot, Meeting>()
  for spot, met in ends { meetings[spot] = meeting_of(met, runs, skeleton, ink) }
  Layout { skeleton, runs, ends, meetings }
}

// The ends by which a line enters each of its runs.
type Route = List<End>

// Lines start from ends and junctions. The runs that are left over are in loops.
fn Layout.routes(self) -> List<Route> {
  starts = @ends.values().filter(ends => ends.size != 2).flatten()
    + List.filled_by(@runs.size, run => End { run, is_first: true })
  var is_taken = List.filled(@runs.size, false), routes = List<Route>()
  for start in starts {
    var route = List<End>(), next: End? = start
    while next is some(end) and not is_taken[end.run] {
      is_taken[end.run] = true
      route.push(end)
      next = @round_corner(end.opposite())
    }

    if not route.is_empty() { routes.push(route) }
  }

  routes
}

fn Layout.round_corner(self, end: End) -> End? {
  [a, b] = try @ends.get(end.spot(@runs)) else return none
  if a == end { b } else { a }
}

// If smoothing would take a line off the ink or a rim, it's smoothed less, and at last not at all.
fn Layout.line_along(self, route: Route, ink: Mask) -> Line {
  claim is_near_ink(result, ink, leeway) and is_near_ink(result, @skeleton.hollow, leeway)

  for freedom in [1.0, 0.5, 0.0] {
    var line = line_through(route.flat_map(end => @outline_from(end, freedom)))
    line.dedup()
    if keeps_to(line, ink, leeway) and keeps_to(line, @skeleton.hollow, leeway) { return line }
  }

  panic("a skeleton has left its ink")
}

fn Layout.outline_from(self, end: End, freedom: F64) -> Outline {
  run = @runs[end.run]
  var places = List.filled_by(run.spots.size, i => @skeleton.place(end.spot(@runs, index: i)))
  if not run.is_ring {
    (start, from) = @meeting_at(end)
    (finish, cut) = @meeting_at(end.opposite())
    kept = if freedom == 0.0 { places } else { places[from..places.size - cut].list() }
    places = [start] + kept + [finish]
  }

  if freedom == 0.0 { return places }

  // A thick line has rougher edges, and more room inside them.
  smooth(places, run.is_ring, freedom * (0.6 + run.mean_radius(@skeleton) / 20.0))
}

fn Layout.meeting_at(self, end: End) -> (Vector, Int) {
  spot = end.spot(@runs)
  meeting = @meetings.get(spot) else panic("every end has a meeting")
  (meeting.place, meeting.skips[@ends.get(spot)?.find(end) else panic("it's one of those ends")])
}
