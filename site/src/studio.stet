// What the student has drawn and chosen, and the poster that follows from it.
import storage
import ./input/samples { Sample }
import ./rules/artwork { Unusable }
import ./rules/drawing { Drawing }
import ./rules/plan { Plan }
import ./rules/poster { Poster }
import ./rules/settings { Settings }

live saved_drawing = storage.slot("drawing", Sample.moth.drawing())
live saved_settings = storage.slot("settings", Settings {})

pub live drawing = @saved_drawing.value
pub live settings = @saved_settings.value

pub type Outcome = planned(Plan) | unusable(Unusable)

pub live outcome = outcome_of(@drawing, @settings)

pub live poster: Poster? = match @outcome {
  :planned(plan) => plan.poster(@settings.orientation, none)
  :unusable(_) => none
}

fn outcome_of(drawing: Drawing, settings: Settings) -> Outcome {
  :planned(Plan(drawing, settings) catch problem { return :unusable(problem) })
}
