// These follow the instructions as a student would, knowing only what's in the PDF.
import /site/src/input/vector { Vector }
import /site/src/rules/fixtures { drawing_of }
import /site/src/rules/geometry { Rect }
import /site/src/rules/paper { Margins, Orientation }
import /site/src/rules/plan { Plan }
import /site/src/rules/settings { Settings }
import /site/src/rules/units { mm }

// A sheet as it's printed, in millimetres from the top left of the upright paper.
data Printed {
  clip: (Vector, Vector) = (Vector {}, Vector {}),
  lines: List<(Vector, Vector)> = [],
  marks: List<Vector> = [],
  // The sheets that its notes name. Each has two marks, in the same order.
  neighbours: List<Int> = [],
}

fn numbers_in(row: Str) -> List<F64> { row.words().list().filter_map(word => word.to_float()) }

fn on_paper(matrix: [F64], height: F64, x: F64, y: F64) -> Vector {
  across = matrix[0] * x + matrix[2] * y + matrix[4]
  up = matrix[1] * x + matrix[3] * y + matrix[5]
  Vector { x: across, y: height - up } * (25.4 / 72.0)
}

fn read_sheet(page: Str) -> Printed {
  height = numbers_in(page.cut_text("/MediaBox [").1?.cut(']').0 else "")[3]
  var sheet = Printed {}, matrix = List<F64>(), pen = Vector {}, is_ink = false
  for row in page.lines() {
    n = numbers_in(row)
    if row.contains(" RG ") { is_ink = row.starts_with("0 0 0 RG") }
    if row.ends_with(" cm") { matrix = n }
    if row.ends_with(" re W n") {
      sheet.clip =
        (on_paper(matrix, height, n[0], n[1]), on_paper(matrix, height, n[0] + n[2], n[1] + n[3]))
    }

    if row.ends_with(" m") or row.ends_with(" l") {
      next = on_paper(matrix, height, n[0], n[1])
      if row.ends_with(" l") and is_ink { sheet.lines.push((pen, next)) }
      pen = next
    }

    // A ring starts level with its middle, and its first curve ends in line with it.
    if row.ends_with(" c S") { sheet.marks.push(on_paper(matrix, height, n[11], n[6])) }
    for word in [" over ", " under "] {
      if row.cut_text(word).1?.cut(')').0.to_int() is some(other) { sheet.neighbours.push(other) }
    }
  }

  sheet
}

fn Printed.marks_for(self, neighbour: Int) -> [Vector] {
  index = @neighbours.find(neighbour) else panic("the neighbours don't name each other")
  @marks[2 * index..2 * index + 2]
}

fn Printed.shows(self, place: Vector) -> Bool {
  (a, b) = @clip
  min(a.x, b.x) <= place.x <= max(a.x, b.x)
    and min(a.y, b.y) <= place.y <= max(a.y, b.y)
    and @lines.any(((from, to)) => place.distance_to_line(from, to) < 0.01)
}

// Where each sheet ends up, relative to the first, when every pair of marks is matched.
fn assemble(sheets: [Printed]) -> Map<Int, Vector> {
  var corners = Map<Int, Vector>(), waiting: List<(Int, Vector)> = [(1, Vector {})]
  while waiting.pop() is some((number, corner)) {
    if corners.get(number) is some(earlier) {
      expect (earlier - corner).length() < 0.001
      continue
    }

    corners[number] = corner
    for other in sheets[number - 1].neighbours {
      (ours, theirs) = (sheets[number - 1].marks_for(other), sheets[other - 1].marks_for(number))
      for i in 0..2 { waiting.push((other, corner + ours[i] - theirs[i])) }
    }
  }

  corners
}

type Place = Int where 0 <= it <= 700

test "matching the marks rebuilds the whole drawing at its size, in one piece" (
  more: List<(Place, Place, Place, Place)>,
  chosen: Settings,
  orientation: Orientation,
) {
  set_time_limit(120s)

  // The two dots fix the scale, and the first is on sheet 1. A unit is a millimetre.
  strokes: List<List<(Int, Int)>> =
    [[(0, 0)], [(700, 700)]] + more.map(((a, b, c, d)) => [(a, b), (c, d)])
  settings = Settings { ..chosen, size: :wide(700 * mm) }
  file = as_pdf(Plan(drawing_of(strokes), settings).poster(orientation, none), settings.units)
  sheets = file.split_text("/Type /Page ").list()[2..].map(read_sheet)
  corners = assemble(sheets)
  expect corners.size == sheets.size

  origin = sheets[0].lines[0].0
  turn = if orientation == :portrait { 0.0 } else { 90.0.to_radians() }
  for line in drawing_of(strokes).segments() {
    for tenths in 0..=10 {
      drawn = Vector.of(line.from) + Vector.of(line.to.minus(line.from)) * (F64(tenths) / 10.0)
      expect corners.any(
        (number, corner) => sheets[number - 1].shows(origin + drawn.turned(turn) - corner)
      )
    }
  }
}

test "whichever way up the sheets hang, the margins are where the printer has them" {
  margins = Margins { left: 1 * mm, top: 2 * mm, right: 3 * mm, bottom: 14 * mm }
  plan = Plan(drawing_of([[(0, 0), (9, 9)]]), Settings { size: :wide(90 * mm), margins })
  file = as_pdf(plan.poster(each(Orientation.portrait, Orientation.landscape), none), :metric)
  for page in file.split_text("/Type /Page ").list()[1..] {
    (a, b) = read_sheet(page).clip
    expect Rect.between((a * 10.0).rounded(), (b * 10.0).rounded())
      == Rect { left: 10, top: 20, right: 2070, bottom: 2830 }
  }
}
