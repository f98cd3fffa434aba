// What the student has drawn and chosen, and the poster that follows from it.
import storage
import extra/undo
import widgets/toasts
import ./input/samples { Sample }
import ./rules/artwork { Unusable }
import ./rules/drawing { Drawing, most_points }
import ./rules/plan { Plan }
import ./rules/poster { Poster }
import ./rules/settings { Settings }

live saved_drawing =
  storage.slot("drawing", Sample.moth.drawing(), on.outside_change: @history.clear())

live saved_settings = storage.slot("settings", Settings {})

pub live drawing = @saved_drawing.value
pub live settings = @saved_settings.value

// Only the drawing has a history, since a setting is as easily set back.
var history = undo.History<Drawing>.new(max_steps: 100)

pub live can_undo = @history.can_undo()
pub live can_redo = @history.can_redo()

pub fn set_drawing(next: Drawing) {
  if next == @drawing { return }
  if next.point_count() > most_points {
    return toasts.show("The drawing has no room for more lines. Erase some first.", kind: :warning)
  }

  @history.record(@drawing)
  @saved_drawing.set(next)
}

pub fn undo_change() {
  var current = copy @drawing
  if @history.undo(edit current) { @saved_drawing.set(current) }
}

pub fn redo_change() {
  var current = copy @drawing
  if @history.redo(edit current) { @saved_drawing.set(current) }
}

pub fn set_settings(next: Settings) { @saved_settings.set(next) }

pub type Outcome = planned(Plan) | unusable(Unusable)

pub live outcome = outcome_of(@drawing, @settings)

pub live poster: Poster? = match @outcome {
  :planned(plan) => plan.poster(@settings.orientation, none)
  :unusable(_) => none
}

fn outcome_of(drawing: Drawing, settings: Settings) -> Outcome {
  :planned(Plan(drawing, settings) catch problem { return :unusable(problem) })
}
