// The drawing on the board, and the last of the student's own that was replaced.
import json { Json }
import ./drawing { Drawing, Stroke, Zone }

// They're saved as one value, so that a save which fails can't lose a drawing between them. The
// board's drawing is spelt out, so that one which was saved by itself reads as a Desk.
pub data Desk is Json { strokes: List<Stroke> = [], zones: List<Zone> = [], kept: Drawing? = none }

pub fn Desk.drawing(self) -> Drawing { Drawing { strokes: @strokes, zones: @zones } }

pub fn Desk.with_drawing(self, drawing: Drawing) -> Desk {
  claim result.drawing() == drawing and result.kept == @kept

  Desk { ..self, strokes: drawing.strokes, zones: drawing.zones }
}

spec fn is_students_own(drawing: Drawing, samples: [Drawing]) -> Bool {
  drawing.strokes.size > 0 and every sample in samples { sample != drawing }
}

pub fn Desk.replaced_by(self, next: Drawing, samples: [Drawing]) -> Desk {
  claim result.drawing() == next
  claim if next != @drawing() and is_students_own(@drawing(), samples) {
    result.kept == @drawing()
  } else {
    result.kept == @kept
  }

  replaced = @drawing()
  if next == replaced or replaced.strokes.is_empty() or samples.has(replaced) {
    return @with_drawing(next)
  }

  Desk { ..@with_drawing(next), kept: replaced }
}

// No run of samples and empty boards puts a student's drawing out of reach.
pub proof fn outlasts_fresh_starts(desk: Desk, starts: [Drawing], samples: [Drawing]) {
  require is_students_own(desk.drawing(), samples) and starts.size > 0
  require every start in starts { start.strokes.is_empty() or samples.has(start) }
  claim after_starts(desk, starts, samples).kept == desk.drawing()

  if starts.size > 1 {
    outlasts_fresh_starts(desk, starts[..starts.size - 1], samples)
  }
}

spec fn after_starts(desk: Desk, starts: [Drawing], samples: [Drawing]) -> Desk {
  claim if starts.last() is some(last) { result.drawing() == last }

  last = starts.last() else return desk
  after_starts(desk, starts[..starts.size - 1], samples).replaced_by(last, samples)
}
