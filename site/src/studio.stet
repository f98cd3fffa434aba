// What the student has drawn and chosen, and the poster that follows from it.
import storage
import extra/undo
import widgets/toasts
import ./input/samples { Sample }
import ./rules/artwork { Unusable }
import ./rules/cell { Cell }
import ./rules/desk { Desk }
import ./rules/drawing { Drawing, most_points, most_zones }
import ./rules/geometry { Point }
import ./rules/plan { Plan }
import ./rules/poster { Poster, Refusal }
import ./rules/settings { Settings }

live saved_desk = storage.slot(
  "drawing",
  Desk {}.with_drawing(Sample.moth.drawing()),
  on.outside_change: @history.clear(),
)

live saved_settings = storage.slot("settings", Settings {})
live saved_slide = storage.slot<Point?>("slide", none)
live saved_blanks = storage.slot<List<Cell>?>("blanks", none)

live desk = @saved_desk.value

pub live drawing = @desk.drawing()
pub live settings = @saved_settings.value

// Only the drawings have a history, since a setting is as easily set back.
var history = undo.History<Desk>.new(max_steps: 100)

pub live can_undo = @history.can_undo()
pub live can_redo = @history.can_redo()

pub fn edit_drawing(next: Drawing) {
  if next == @drawing { return }
  if next.point_count() > most_points {
    return toasts.show("The drawing has no room for more lines. Erase some first.", kind: :warning)
  }

  if next.zones.size > max(most_zones, @drawing.zones.size) {
    return toasts.show("The drawing has no room for more protected areas.", kind: :warning)
  }

  before = newest_desk()
  @history.record(before)
  save_desk(before.with_drawing(next))
}

pub fn replace_drawing(next: Drawing) {
  before = newest_desk()
  if next == before.drawing() { return }
  @history.record(before)
  save_desk(before.replaced_by(next, Sample.all.map(sample => sample.drawing())))
}

pub live has_previous = @desk.kept is some(kept) and kept != @drawing

pub fn bring_back_previous() {
  if newest_desk().kept is some(kept) { replace_drawing(kept) }
}

pub fn undo_change() {
  var current = newest_desk()
  if @history.undo(edit current) { save_desk(current) }
}

pub fn redo_change() {
  var current = newest_desk()
  if @history.redo(edit current) { save_desk(current) }
}

// A tab that was frozen may not have heard of a drawing that another has kept since.
fn newest_desk() -> Desk {
  @saved_desk.read_again()
  @desk
}

fn save_desk(next: Desk) {
  forget_slide()
  @saved_desk.set(next)
}

pub fn set_settings(next: Settings) {
  if Settings { ..next, units: @settings.units } != @settings { forget_slide() }
  @saved_settings.set(next)
}

// A slide by hand suits just one poster, so it lasts until the drawing or its settings change.
// While the sheets are being dragged it's only tried, and it's saved when they're let go.
var tried_slide: Point? = none

live slide: Point? = if @tried_slide is none { @saved_slide.value } else { @tried_slide }
pub live is_slid_by_hand = @slide is not none

pub fn try_slide(shift: Point) { @tried_slide = shift }
pub fn drop_slide() { @tried_slide = none }

pub fn keep_slide() {
  shift = @tried_slide.take() else return
  forget_blanks()
  @saved_slide.set(shift)
}

pub fn forget_slide() {
  forget_blanks()
  @tried_slide = none
  if @saved_slide.value is not none { @saved_slide.set(none) }
}

// Blanks that are chosen by hand are places in just one grid, so they go whenever its slide does.
live chosen_blanks: List<Cell>? = if @tried_slide is none { @saved_blanks.value } else { none }

pub fn forget_blanks() {
  @saved_blanks.read_again()
  if @saved_blanks.value is not none { @saved_blanks.set(none) }
}

pub type Outcome = planned(Plan) | unusable(Unusable)

pub live outcome = outcome_of(@drawing, @settings)

live planned_poster: Poster? = match @outcome {
  :planned(plan) => plan.poster(@settings.orientation, @slide)
  :unusable(_) => none
}

pub live poster: Poster? = if @chosen_blanks is some(blanks) {
  @planned_poster?.with_blanks(blanks)
} else {
  @planned_poster
}

fn outcome_of(drawing: Drawing, settings: Settings) -> Outcome {
  :planned(Plan(drawing, settings) catch problem { return :unusable(problem) })
}

// Returns the new sheet's number, or says why there isn't one.
pub fn add_sheet(cell: Cell) -> Int? {
  next = (try newest_poster()).adding(cell) catch refusal {
    toasts.show(reason_for(refusal), kind: :warning)
    return none
  }

  @saved_blanks.set(copy next.blanks)
  next.number_of(cell)
}

pub fn skip_sheet(cell: Cell) {
  current = newest_poster() else return
  next = current.skipping(cell) catch refusal {
    return toasts.show(reason_for(refusal), kind: :warning)
  }

  @saved_blanks.set(copy next.blanks)
}

pub table reason_for(refusal: Refusal) -> Str {
  :detached    => "A sheet can't go there yet, since it would have no edge to glue to another. Add one beside the poster first."
  :has_drawing => "This sheet has drawing on it, so it can't be skipped."
  :would_split => "Without this blank the poster would come apart. Join the sheets another way first."
}

// A tab that was frozen may not have heard of another's changes. Its choices are built on, but in
// a different poster the student would have chosen a place that they hadn't seen.
fn newest_poster() -> Poster? {
  keep_slide()  // A drag is never let go if its step is left halfway through.
  seen = copy try @poster
  @saved_desk.read_again()
  @saved_settings.read_again()
  @saved_slide.read_again()
  @saved_blanks.read_again()
  if @poster is some(newest) and newest.grid == seen.grid and newest.artwork == seen.artwork {
    return newest
  }

  toasts.show(
    "The poster has just changed in another tab. Look again before you choose.",
    kind: :warning,
  )
  none
}
