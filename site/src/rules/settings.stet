import json { Json }
import ./artwork { FinishedSize, Pen }
import ./paper { Margins, Orientation, Overlap, Paper }
import ./search { Priority }
import ./units { System, cm, mm }

pub data Settings is Json {
  size: FinishedSize = :wide(120 * cm),
  pen: Pen = 2 * mm,
  paper: Paper = :a4,
  margins: Margins = Margins.all(6 * mm),
  overlap: Overlap = 12 * mm,
  priority: Priority = :balanced,
  // With none, the better orientation is used.
  orientation: Orientation? = none,
  units: System = :metric,
}
