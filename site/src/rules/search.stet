// Slides the grid to find the best place for its seams.
//
// The search only proposes grids. Each becomes a poster in the one way that there is, so a poor
// choice here can waste paper, but can't break any of the poster's rules.
import ./artwork { Artwork }
import ./detail { Detail }
import ./geometry { Point, Rect }
import ./grid { Axis, Grid }
import ./poster { Poster }
import ./tally { Tally }

const slides_in_a_step = 32
const work_limit = 5_000_000

// With a weight of 1, a tenth more sheets is as bad as a tenth more detail on the seams.
pub table Priority | label: Str       | sheet_weight: F64 {
  paper            | "Fewest sheets"  | 10_000.0
  balanced         | "Balanced"       | 1.0
  seams            | "Cleanest seams" | 0.05
}

// Less is better, and sparing a protected area comes before any cost.
pub data Rating { zones_cut: Int, cost: Int }
pub Rating is Ordered

pub fn rate(poster: Poster, detail: Detail, priority: Priority) -> Rating {
  prices = Prices(poster.grid, detail, priority)
  Rating {
    zones_cut: zones_cut(poster),
    cost: prices.of(poster.sheets.size, detail.on_all_seams(poster.grid)),
  }
}

pub fn zones_cut(poster: Poster) -> Int {
  poster.artwork.zones.count(zone => cuts_zone(poster.grid, zone))
}

pub fn cuts_zone(grid: Grid, zone: Rect) -> Bool {
  cuts(grid.across, span_across(zone)) or cuts(grid.down, span_down(zone))
}

// Where a protected area begins and ends, in one direction.
type Span = (Int, Int)

fn span_across(zone: Rect) -> Span { (zone.left, zone.right) }
fn span_down(zone: Rect) -> Span { (zone.top, zone.bottom) }

fn cuts(axis: Axis, span: Span) -> Bool { axis.seams().any(seam => span.0 < seam < span.1) }

// What a sheet and a unit of detail each cost, as shares of what's usual for this artwork.
data Prices { sheet: F64, detail: F64 }

fn Prices.new(grid: Grid, detail: Detail, priority: Priority) -> Prices {
  // Both orientations must get the same prices, or they couldn't be compared.
  side = F64(grid.format.paper.width * grid.format.paper.height).sqrt()
  usual_sheets = (F64(grid.across.length) / side + 0.5) * (F64(grid.down.length) / side + 0.5)
  Prices {
    sheet: priority.sheet_weight / usual_sheets,
    detail: 1.0 / detail.on_typical_seams(side),
  }
}

fn Prices.of(self, sheets: Int, detail: F64) -> Int {
  ((F64(sheets) * @sheet + detail * @detail) * 1e6).round().to_int_clamped()
}

// The plain grid begins at the artwork's corner. It's always tried, so the best is never worse.
pub fn best_poster(artwork: Artwork, detail: Detail, plain: Grid, priority: Priority) -> Poster {
  claim result.artwork == artwork and result.grid.is_slide_of(plain) and not result.is_by_hand

  var best = Poster(artwork, plain)
  var best_rating = rate(best, detail, priority)
  for tries, guess in guesses(artwork.zones, detail, plain, priority) {
    // No grid does better than its guess, so once the guesses fall behind, the rest can't win.
    if tries > 0 and (guess.rating >= best_rating or tries >= most_tries(artwork, plain)) { break }
    poster = Poster(artwork, guess.grid)
    rating = rate(poster, detail, priority)

    // The first guess wins a tie with the plain grid, since it's centred if that costs nothing.
    if rating < best_rating or (tries == 0 and rating == best_rating) {
      (best, best_rating) = (poster, rating)
    }
  }

  best
}

// Making a poster compares each cell with the lines and with the other cells. Large ones get fewer
// tries, so that the page keeps up with the student's drawing.
fn most_tries(artwork: Artwork, grid: Grid) -> Int {
  cells = grid.across.count * grid.down.count
  max(work_limit / (cells * (artwork.segments.size + 20 * cells)), 3)
}

data Guess { grid: Grid, rating: Rating }

// A quick and hopeful rating for each of the clearest pairs of slides, with the best first.
fn guesses(zones: [Rect], detail: Detail, plain: Grid, priority: Priority) -> List<Guess> {
  claim every guess in result { guess.grid.is_slide_of(plain) }

  pairs = clearest_pairs(zones, plain)
  tally = Tally(detail.fragments, distinct(pairs.map(it => it.0)), distinct(pairs.map(it => it.1)))
  prices = Prices(plain, detail, priority)
  var found = List<Guess>()
  for (across, down) in pairs {
    // The sheets have to reach across every column and down every row, if only with blanks.
    sheets = max(tally.inked_tiles(across, down), across.count + down.count - 1)
    grid = plain.slid_to(Point { x: across.shift, y: down.shift })
    cost = prices.of(sheets, detail.on_all_seams(grid))
    found.push(Guess {
      grid,
      rating: Rating { zones_cut: zones.count(zone => cuts_zone(grid, zone)), cost },
    })
  }

  found.sorted_by(guess => guess.rating)
}

fn distinct(axes: [Axis]) -> List<Axis> { Set.of(axes).keys() }

// The slides across and down that cut as few protected areas as any can. An area is only whole if
// both spare it, so they're judged together. After that, one that's lost, since some seam has to
// cut it, is better cut one way than both.
fn clearest_pairs(zones: [Rect], plain: Grid) -> List<(Axis, Axis)> {
  is_lost = zones.map(zone => not can_spare(plain, zone))
  downs = slides(plain.down, zones.map(span_down))
  var pairs = List<(Axis, Axis)>(), fewest = (Int.max_value(), 0)
  for across in slides(plain.across, zones.map(span_across)) {
    for down in downs {
      var cut = 0, cut_both_ways = 0
      for i, lost in is_lost {
        if across.cuts[i] or down.cuts[i] { cut += 1 }
        if lost and across.cuts[i] and down.cuts[i] { cut_both_ways += 1 }
      }

      if (cut, cut_both_ways) < fewest { (pairs, fewest) = ([], (cut, cut_both_ways)) }
      if (cut, cut_both_ways) == fewest { pairs.push((across.axis, down.axis)) }
    }
  }

  pairs
}

// Whether any slide leaves an area whole.
fn can_spare(grid: Grid, zone: Rect) -> Bool {
  slides(grid.across, [span_across(zone)]).any(slide => not slide.cuts[0])
    and slides(grid.down, [span_down(zone)]).any(slide => not slide.cuts[0])
}

// A place for the seams in one direction, and whether they cut each protected area.
data Slide { axis: Axis, cuts: List<Bool> }

fn Slide.new(axis: Axis, spans: [Span]) -> Slide {
  Slide { axis, cuts: spans.map(span => cuts(axis, span)) }
}

// The slides to try in one direction.
//
// Even steps could miss a narrow gap between two areas. But as the grid slides, an area only stops
// being cut when a seam reaches its edge, so trying each edge that spares its area finds every gap.
// A gap has two ends, so two edges are enough of those that spare just the same areas. The centred
// slide is first, so that it wins a tie.
fn slides(axis: Axis, spans: [Span]) -> List<Slide> {
  var to_edges = List<Slide>()
  for i, span in spans {
    for edge in [span.0, span.1] {
      slide = Slide(axis.slid_to(axis.bleed - edge), spans)
      if not slide.cuts[i] and to_edges.count(other => other.cuts == slide.cuts) < 2 {
        to_edges.push(slide)
      }
    }
  }

  even = List.filled_by(slides_in_a_step, i => axis.step * i / slides_in_a_step)
  ([axis.centring_shift()] + even).map(shift => Slide(axis.slid_to(shift), spans)) + to_edges
}
