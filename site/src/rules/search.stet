// Slides the grid to find the best place for its seams.
//
// The search only proposes grids. Each becomes a poster in the one way that there is, so a poor
// choice here can waste paper, but can't break any of the poster's rules.
import ./artwork { Artwork }
import ./detail { Detail }
import ./geometry { Point, Rect }
import ./grid { Axis, Grid }
import ./poster { Poster }
import ./tally { Tally }

const slides_in_a_step = 32
const work_limit = 5_000_000

// With a weight of 1, a tenth more sheets is as bad as a tenth more detail on the seams.
pub table Priority | label: Str       | sheet_weight: F64 {
  paper            | "Fewest sheets"  | 10_000.0
  balanced         | "Balanced"       | 1.0
  seams            | "Cleanest seams" | 0.05
}

// Less is better, and sparing a protected area comes before any cost.
pub data Rating { zones_cut: Int, cost: Int }
pub Rating is Ordered

pub fn rate(poster: Poster, detail: Detail, priority: Priority) -> Rating {
  prices = Prices(poster.grid, detail, priority)
  Rating {
    zones_cut: zones_cut(poster),
    cost: prices.of(poster.sheets.size, detail.on_all_seams(poster.grid)),
  }
}

pub fn zones_cut(poster: Poster) -> Int {
  poster.artwork.zones.count(zone => cuts_zone(poster.grid, zone))
}

pub fn cuts_zone(grid: Grid, zone: Rect) -> Bool {
  cuts(grid.across, span_across(zone)) or cuts(grid.down, span_down(zone))
}

// Where a protected area begins and ends, in one direction.
type Span = (Int, Int)

fn span_across(zone: Rect) -> Span { (zone.left, zone.right) }
fn span_down(zone: Rect) -> Span { (zone.top, zone.bottom) }

fn cuts(axis: Axis, span: Span) -> Bool { axis.seams().any(seam => span.0 < seam < span.1) }

// What a sheet and a unit of detail each cost, as shares of what's usual for this artwork.
data Prices { sheet: F64, detail: F64 }

fn Prices.new(grid: Grid, detail: Detail, priority: Priority) -> Prices {
  // Both orientations must get the same prices, or they couldn't be compared.
  side = F64(grid.format.paper.width * grid.format.paper.height).sqrt()
  usual_sheets = (F64(grid.across.length) / side + 0.5) * (F64(grid.down.length) / side + 0.5)
  Prices {
    sheet: priority.sheet_weight / usual_sheets,
    detail: 1.0 / detail.on_typical_seams(side),
  }
}

fn Prices.of(self, sheets: Int, detail: F64) -> Int {
  ((F64(sheets) * @sheet + detail * @detail) * 1e6).round().to_int_clamped()
}

// The plain grid begins at the artwork's corner. It's always tried, so the best is never worse.
pub fn best_poster(artwork: Artwork, detail: Detail, plain: Grid, priority: Priority) -> Poster {
  claim result.artwork == artwork and result.grid.is_slide_of(plain)

  var best = Poster(artwork, plain)
  var best_rating = rate(best, detail, priority)
  for tries, guess in guesses(artwork.zones, detail, plain, priority) {
    // No grid does better than its guess, so once the guesses fall behind, the rest can't win.
    if tries > 0 and (guess.rating >= best_rating or tries >= most_tries(artwork, plain)) { break }
    poster = Poster(artwork, guess.grid)
    rating = rate(poster, detail, priority)

    // The first guess wins a tie with the plain grid, since it's centred if that costs nothing.
    if rating < best_rating or (tries == 0 and rating == best_rating) {
      (best, best_rating) = (poster, rating)
    }
  }

  best
}

// Making a poster compares each cell with the lines and with the other cells. Large ones get fewer
// tries, so that the page keeps up with the student's drawing.
fn most_tries(artwork: Artwork, grid: Grid) -> Int {
  cells = grid.across.count * grid.down.count
  max(work_limit / (cells * (artwork.segments.size + 20 * cells)), 3)
}

data Guess { grid: Grid, rating: Rating }

// A quick and hopeful rating for each pair of slides, with the best first.
fn guesses(zones: [Rect], detail: Detail, plain: Grid, priority: Priority) -> List<Guess> {
  claim every guess in result { guess.grid.is_slide_of(plain) }

  sparable = zones.filter(zone => can_spare(plain, zone))
  lost = zones.filter(zone => not can_spare(plain, zone))
  across_choices = slides(plain.across, sparable.map(span_across), lost: lost.map(span_across))
  down_choices = slides(plain.down, sparable.map(span_down), lost: lost.map(span_down))
  tally = Tally(detail.specks, across_choices, down_choices)
  prices = Prices(plain, detail, priority)
  level_detail = down_choices.map(down => detail.on_level_seams(down))
  var found = List<Guess>()
  for across in across_choices {
    invariant every guess in found { guess.grid.is_slide_of(plain) }

    upright_detail = detail.on_upright_seams(across)
    for i, down in down_choices {
      // The sheets have to reach across every column and down every row, if only with blanks.
      sheets = max(tally.inked_tiles(across, down), across.count + down.count - 1)
      grid = plain.slid_to(Point { x: across.shift, y: down.shift })
      cost = prices.of(sheets, upright_detail + level_detail[i])
      found.push(Guess {
        grid,
        rating: Rating { zones_cut: zones.count(zone => cuts_zone(grid, zone)), cost },
      })
    }
  }

  found.sorted_by(guess => guess.rating)
}

// Whether any slide leaves an area whole.
fn can_spare(grid: Grid, zone: Rect) -> Bool {
  (across, down) = (span_across(zone), span_down(zone))
  not cuts(slides(grid.across, [across])[0], across)
    and not cuts(slides(grid.down, [down])[0], down)
}

// The slides to try in one direction, which all cut as few protected areas as any slide can. An
// area that's `lost`, since some seam has to cut it, only counts after the others.
//
// Even steps could miss a narrow gap between two areas. But as the grid slides, an area only stops
// being cut when a seam reaches its edge, so trying each edge finds every gap. The centred slide is
// first, so that it wins a tie.
fn slides(axis: Axis, spans: [Span], lost: [Span] = []) -> List<Axis> {
  even = List.filled_by(slides_in_a_step, i => axis.step * i / slides_in_a_step)
  to_edges = (spans + lost).flat_map(((start, end)) => [axis.bleed - start, axis.bleed - end])
  all = ([axis.centring_shift()] + even + to_edges).map(shift => axis.slid_to(shift))
  fewest = all.map(slid => (count_cut(slid, spans), count_cut(slid, lost))).min()
  all.filter(slid => (count_cut(slid, spans), count_cut(slid, lost)) == fewest)
}

fn count_cut(axis: Axis, spans: [Span]) -> Int { spans.count(span => cuts(axis, span)) }
