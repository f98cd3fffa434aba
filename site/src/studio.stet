// What the student has drawn and chosen, and the poster that follows from it.
import storage
import extra/undo
import widgets/toasts
import ./input/samples { Sample }
import ./rules/artwork { Unusable }
import ./rules/cell { Cell }
import ./rules/desk { Desk }
import ./rules/drawing { Drawing, most_points, most_zones }
import ./rules/geometry { Point }
import ./rules/plan { Plan }
import ./rules/poster { Poster, Refusal }
import ./rules/settings { Settings }

live saved_desk = storage.slot(
  "drawing",
  Desk {}.with_drawing(Sample.moth.drawing()),
  on.outside_change: @history.clear(),
)

live saved_settings = storage.slot("settings", Settings {})
live saved_slide = storage.slot<Point?>("slide", none)
live saved_blanks = storage.slot<List<Cell>?>("blanks", none)

live desk = @saved_desk.value

pub live drawing = @desk.drawing()
pub live settings = @saved_settings.value

// Only the drawings have a history, since a setting is as easily set back.
var history = undo.History<Desk>.new(max_steps: 100)

pub live can_undo = @history.can_undo()
pub live can_redo = @history.can_redo()

pub fn edit_drawing(next: Drawing) {
  if next == @drawing { return }
  if next.point_count() > most_points {
    return warn("The drawing has no room for more lines. Erase some first.")
  }

  if next.zones.size > max(most_zones, @drawing.zones.size) {
    return warn("The drawing has no room for more protected areas.")
  }

  before = newest_desk()
  @history.record(before)
  save_desk(before.with_drawing(next))
}

pub fn replace_drawing(next: Drawing) {
  before = newest_desk()
  if next == before.drawing() { return }
  @history.record(before)
  save_desk(before.replaced_by(next, Sample.all.map(sample => sample.drawing())))
}

pub live has_previous = @desk.kept is some(kept) and kept != @drawing

pub fn bring_back_previous() {
  if newest_desk().kept is some(kept) { replace_drawing(kept) }
}

pub fn undo_change() {
  var current = newest_desk()
  if @history.undo(edit current) { save_desk(current) }
}

pub fn redo_change() {
  var current = newest_desk()
  if @history.redo(edit current) { save_desk(current) }
}

// A tab that was frozen may not have heard of a drawing that another has kept since.
fn newest_desk() -> Desk {
  @saved_desk.read_again()
  @desk
}

fn save_desk(next: Desk) {
  forget_choices_after(:new_drawing)
  @saved_desk.set(next)
}

pub fn set_settings(next: Settings) {
  // The units only change how lengths are written.
  if Settings { ..next, units: @settings.units } != @settings {
    forget_choices_after(:new_settings)
  }

  @saved_settings.set(next)
}

// This is the whole rule of what forgets the student's choices. A slide by hand suits just one
// drawing at its settings. Chosen blanks are places in just one grid, so each of these forgets
// them.
table Change   | forgets_slide: Bool {
  new_drawing  | true
  new_settings | true
  best_slide   | true
  new_slide    | false
  reset_blanks | false
}

fn forget_choices_after(change: Change) {
  @saved_blanks.read_again()
  if @saved_blanks.value is not none { @saved_blanks.set(none) }
  if change.forgets_slide {
    drop_slide()
    if @saved_slide.value is not none { @saved_slide.set(none) }
  }
}

pub fn go_back_to_best_slide() { forget_choices_after(:best_slide) }
pub fn reset_blanks() { forget_choices_after(:reset_blanks) }

// While the sheets are being dragged a slide is only tried, and the blanks are only set aside.
var tried_slide: Point? = none

live slide: Point? = if @tried_slide is none { @saved_slide.value } else { @tried_slide }
live chosen_blanks: List<Cell>? = if @tried_slide is none { @saved_blanks.value } else { none }

pub live is_slid_by_hand = @slide is not none

pub fn try_slide(shift: Point) { @tried_slide = shift }
pub fn drop_slide() { @tried_slide = none }

pub fn keep_slide() {
  shift = @tried_slide.take() else return
  forget_choices_after(:new_slide)
  @saved_slide.set(shift)
}

pub type Outcome = planned(Plan, Poster) | unusable(Unusable)

// Each choice is a stage of its own, so that making it doesn't repeat the slower ones before it.
live before_slide = outcome_of(@drawing, @settings)

live before_blanks: Outcome = if @slide is some(shift) and @before_slide is :planned(plan, _) {
  :planned(plan, plan.poster(@settings.orientation, shift))
} else {
  @before_slide
}

pub live outcome: Outcome = if @chosen_blanks is some(blanks)
    and @before_blanks is :planned(plan, poster) {
  :planned(plan, poster.with_blanks(blanks))
} else {
  @before_blanks
}

fn outcome_of(drawing: Drawing, settings: Settings) -> Outcome {
  plan = Plan(drawing, settings) catch problem { return :unusable(problem) }
  poster = plan.poster(settings.orientation, none)
  :planned(plan, poster)
}

// Returns the new sheet's number, or says why there isn't one.
pub fn add_sheet(cell: Cell) -> Int? { save_blanks(poster => poster.adding(cell))?.number_of(cell) }

pub fn skip_sheet(cell: Cell) { _ = save_blanks(poster => poster.skipping(cell)) }

// Saves a choice of blanks and returns its poster, or else tells the student why it can't be made.
fn save_blanks(choose: fn(Poster) -> Poster fails Refusal) -> Poster? {
  keep_slide()  // A drag is never let go if its step is left halfway through.
  :planned(_, seen) = @outcome else return none

  // A tab that was frozen may not have heard of another's changes. Its choices are built on, but in
  // a different poster the student would have chosen a place that they hadn't seen.
  read_all_again()
  if @outcome is :planned(_, newest)
      and newest.grid == seen.grid
      and newest.artwork == seen.artwork {
    chosen = choose(newest) catch refusal {
      warn(reason_for(refusal))
      return none
    }

    @saved_blanks.set(copy chosen.blanks)
    return chosen
  }

  warn("The poster has just changed in another tab. Look again before you choose.")
  none
}

fn read_all_again() {
  @saved_desk.read_again()
  @saved_settings.read_again()
  @saved_slide.read_again()
  @saved_blanks.read_again()
}

pub table reason_for(refusal: Refusal) -> Str {
  :detached    => "A sheet can't go there yet, since it would have no edge to glue to another. Add one beside the poster first."
  :has_drawing => "This sheet has drawing on it, so it can't be skipped."
  :would_split => "Without this blank the poster would come apart. Join the sheets another way first."
}

fn warn(message: Str) { toasts.show(message, kind: :warning) }
