// Runs the stages in turn, from a drawing to the best poster each way up.
import ./artwork { Artwork, Unusable, enlarge }
import ./detail { Detail }
import ./drawing { Drawing }
import ./geometry { Point }
import ./grid { Grid }
import ./paper { Format, Orientation }
import ./poster { Poster }
import ./search { best_poster, rate }
import ./settings { Settings }

pub type Plan {
  pub readonly detail: Detail,
  pub readonly better: Orientation,
  portrait: Poster,
  landscape: Poster,
}

pub fn Plan.new(drawing: Drawing, settings: Settings) -> Plan fails Unusable {
  artwork = enlarge(drawing, settings.size, settings.pen)
  detail = Detail(artwork)
  portrait =
    best_poster(artwork, detail, plain_grid(artwork, settings, :portrait), settings.priority)
  landscape =
    best_poster(artwork, detail, plain_grid(artwork, settings, :landscape), settings.priority)
  is_turned = rate(landscape, detail, settings.priority) < rate(portrait, detail, settings.priority)
  Plan { detail, better: if is_turned { :landscape } else { :portrait }, portrait, landscape }
}

fn plain_grid(artwork: Artwork, settings: Settings, orientation: Orientation) -> Grid {
  format = Format { paper: settings.paper, orientation, printer_margins: settings.margins }
  Grid(artwork.area, format, settings.overlap, Point { x: 0, y: 0 })
}

pub fn Plan.best(self, orientation: Orientation) -> read Poster {
  if orientation == :portrait { @portrait } else { @landscape }
}

// The poster to print, given what the student has chosen by hand.
pub fn Plan.poster(self, orientation: Orientation?, shift: Point?) -> Poster {
  best = @best(orientation else @better)
  if shift is some(chosen) { Poster(best.artwork, best.grid.slid_to(chosen)) } else { best }
}

pub type DetailChange = no_detail | same | less(percent: Int) | more

// How the detail on a grid's seams compares with that of one which begins at the artwork's corner.
pub fn Plan.detail_change(self, grid: Grid) -> DetailChange {
  cut = @detail.on_all_seams(grid)
  plain = @detail.on_all_seams(grid.slid_to(Point { x: 0, y: 0 }))
  if cut == 0.0 { return :no_detail }
  if cut > plain * 1.01 { return :more }
  percent = (100.0 - 100.0 * cut / plain).floor().to_int_clamped()
  if percent < 1 { :same } else { :less(percent) }
}
