// Runs the stages in turn, from a drawing to the best poster each way up.
import ./artwork { Artwork, Unusable, can_have, enlarge }
import ./cell { Cell }
import ./detail { Detail }
import ./drawing { Drawing, bounds_of }
import ./geometry { Point }
import ./grid { Grid }
import ./paper { Format, Orientation }
import ./poster { Poster }
import ./search { best_poster, rate }
import ./settings { Settings }

pub type Plan {
  pub readonly detail: Detail,
  pub readonly better: Orientation,
  portrait: Poster,
  landscape: Poster,
}
  claim @portrait.grid.format.orientation == :portrait
  claim @landscape.grid.format.orientation == :landscape
  claim not @portrait.is_by_hand and not @landscape.is_by_hand

// Whether a poster is of this drawing, at the student's size and line weight, and on their paper,
// margins and overlap. Half of the overlap is on each side of a seam, so it can lose a micrometre.
pub spec fn is_as_asked(poster: Poster, drawing: Drawing, settings: Settings) -> Bool {
  poster.artwork.is_of(drawing, settings.size, settings.pen)
    and poster.grid.format.paper == settings.paper
    and poster.grid.format.printer_margins == settings.margins
    and settings.overlap - 1 <= 2 * poster.grid.bleed() <= settings.overlap
}

pub fn Plan.new(drawing: Drawing, settings: Settings) -> Plan fails Unusable {
  claim succeeds == (bounds_of(drawing.segments()) is some(crop) and can_have(crop, settings.size))
  claim if succeeds { is_as_asked(result.best(:portrait), drawing, settings) }
  claim if succeeds { is_as_asked(result.best(:landscape), drawing, settings) }

  artwork = enlarge(drawing, settings.size, settings.pen)
  detail = Detail(artwork)
  portrait =
    best_poster(artwork, detail, plain_grid(artwork, settings, :portrait), settings.priority)
  landscape =
    best_poster(artwork, detail, plain_grid(artwork, settings, :landscape), settings.priority)
  is_turned = rate(landscape, detail, settings.priority) < rate(portrait, detail, settings.priority)
  Plan { detail, better: if is_turned { :landscape } else { :portrait }, portrait, landscape }
}

fn plain_grid(artwork: Artwork, settings: Settings, orientation: Orientation) -> Grid {
  format = Format { paper: settings.paper, orientation, printer_margins: settings.margins }
  Grid(artwork.area, format, settings.overlap, Point { x: 0, y: 0 })
}

pub fn Plan.best(self, orientation: Orientation) -> read Poster {
  if orientation == :portrait { @portrait } else { @landscape }
}

// The poster with the page's own blanks, given any orientation and slide that are chosen by hand.
pub fn Plan.poster(self, orientation: Orientation?, shift: Point?) -> Poster {
  spec planned = @best(orientation else @better)
  claim result.artwork == planned.artwork and result.grid.is_slide_of(planned.grid)
  claim result.grid.format.orientation == (orientation else @better)
  claim if shift is some(chosen) { result.grid.is_slid_to(chosen) } else { result == planned }
  claim not result.is_by_hand  // So every blank that the page chooses is needed.

  best = @best(orientation else @better)
  if shift is some(chosen) { Poster(best.artwork, best.grid.slid_to(chosen)) } else { best }
}

// Whichever way up the student hangs the sheets, wherever they slide them and whichever blanks they
// choose, it's their poster.
pub proof fn poster_is_as_asked(
  drawing: Drawing,
  settings: Settings,
  orientation: Orientation?,
  shift: Point?,
  blanks: [Cell],
) {
  claim if Plan(drawing, settings) returns plan and plan.poster(orientation, shift) returns poster {
    is_as_asked(poster, drawing, settings)
      and if poster.with_blanks(blanks) returns chosen { is_as_asked(chosen, drawing, settings) }
  }
}

pub type DetailChange = no_detail | same | less(percent: Int) | more

// How the detail on a grid's seams compares with that of one which begins at the artwork's corner.
pub fn Plan.detail_change(self, grid: Grid) -> DetailChange {
  cut = @detail.on_all_seams(grid)
  plain = @detail.on_all_seams(grid.slid_to(Point { x: 0, y: 0 }))
  if cut == 0.0 { return :no_detail }
  if cut > plain * 1.01 { return :more }
  percent = (100.0 - 100.0 * cut / plain).floor().to_int_clamped()
  if percent < 1 { :same } else { :less(percent) }
}
