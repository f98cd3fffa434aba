// Follows the instructions as a student would, knowing only what's in the PDF.
import /site/src/input/vector { Vector }
import /site/src/rules/drawing { Drawing }
import /site/src/rules/paper { Orientation }
import /site/src/rules/settings { Settings }
import ./reader { Area, Line, Printed, read_pages }

// A sheet that has been cut and glued. `kept` is what's left of its paper, and `corner` is where
// the uncut paper's corner would be on the wall.
data Glued { page: Printed, kept: Area, corner: Vector }

fn in_mm(length: Int) -> F64 { F64(length) / 1000.0 }
fn is_same(a: Vector, b: Vector) -> Bool { (a - b).length() < 0.01 }

// The sheets that its notes name with one of these words.
fn named(page: Printed, words: [Str]) -> List<Int> {
  page.words.flat_map(note => words.filter_map(word => note.cut_text(word).1?.to_int()))
}

fn neighbours(page: Printed) -> List<Int> { named(page, [" over ", " under "]) }

// Each neighbour has two marks, in the order of the notes.
fn marks_for(page: Printed, neighbour: Int) -> [Vector] {
  index = neighbours(page).find(neighbour) else panic("the neighbours don't name each other")
  page.marks[2 * index..2 * index + 2]
}

// Cuts right across the paper along each dashed line, and keeps the piece that has its middle.
fn cut_out(page: Printed) -> Area {
  expect page.dashed.size == page.words.count(note => note.starts_with("cut"))
  var kept = copy page.paper
  middle = page.paper.middle()
  for Line { from, to } in page.dashed {
    if from.x == to.x {
      if from.x < middle.x { kept.low.x = from.x } else { kept.high.x = from.x }
    } else {
      expect from.y == to.y
      if from.y < middle.y { kept.low.y = from.y } else { kept.high.y = from.y }
    }
  }

  kept
}

// Where each sheet ends up, relative to the first, when every pair of marks is matched.
fn assemble(pages: [Printed]) -> List<Glued> {
  var corners = Map<Int, Vector>(), waiting: List<(Int, Vector)> = [(1, Vector {})]
  while waiting.pop() is some((number, corner)) {
    if corners.get(number) is some(earlier) {
      expect (earlier - corner).length() < 0.001
      continue
    }

    corners[number] = corner
    for other in neighbours(pages[number - 1]) {
      (ours, theirs) = (marks_for(pages[number - 1], other), marks_for(pages[other - 1], number))
      for i in 0..2 { waiting.push((other, corner + ours[i] - theirs[i])) }
    }
  }

  List.filled_by(pages.size, i => {
    corner = corners.get(i + 1) else panic("sheet {i + 1} isn't joined to the rest")
    Glued { page: pages[i], kept: cut_out(pages[i]), corner }
  })
}

// Which of these sheets is seen at a place on the wall, when they're glued in order.
fn on_top(sheets: [Glued], place: Vector) -> Int? {
  sheets.find_last_where(sheet => sheet.kept.has(place - sheet.corner))
}

fn shows_ink(sheets: [Glued], on_wall: Vector) -> Bool {
  sheet = sheets[on_top(sheets, on_wall) else return false]
  place = on_wall - sheet.corner
  sheet.page.clip.has(place) and sheet.page.ink.any(ink => {
    place.distance_to_line(ink.line.from, ink.line.to) <= ink.width / 2.0
      and not sheet.page.fills.any(fill => fill.layer > ink.layer and fill.area.has(place))
  })
}

// Each cut halves its marks. When a sheet's turn comes, the other halves can still be seen, and
// there's a glue strip under its own.
fn expect_joins(sheets: [Glued]) {
  for index, sheet in sheets {
    number = index + 1
    expect sheet.page.words[0] == "{number}"
    expect named(sheet.page, [" under "]).all(other => other > number)
    for other in named(sheet.page, [" over "]) {
      (marks, below) = (marks_for(sheet.page, other), sheets[other - 1])
      along = (marks[1] - marks[0]) / (marks[1] - marks[0]).length()
      across = Vector { x: along.y, y: -along.x } * 2.0
      for mark in marks {
        expect sheet.page.dashed.any(cut => mark.distance_to_line(cut.from, cut.to) < 0.001)
        inward = if sheet.kept.has(mark + across) { across } else { across * -1.0 }
        on_wall = sheet.corner + mark
        expect on_top(sheets[..number], on_wall - inward) == other - 1
        expect below.page.fills.any(glue => glue.area.has(on_wall + inward - below.corner))
      }
    }
  }
}

// Two sheets that are joined at their marks can both print a strip that's as wide as the overlap.
fn expect_overlaps(sheets: [Glued], overlap: Int) {
  for sheet in sheets {
    for other in named(sheet.page, [" over "]) {
      size = sheet.page.clip.high - sheet.page.clip.low
      apart = sheet.corner - sheets[other - 1].corner
      shared = min(size.x - apart.x.abs(), size.y - apart.y.abs())
      expect shared.is_near(in_mm(overlap), 0.002)
    }
  }
}

fn expect_paper(page: Printed, settings: Settings) {
  (paper, margins) = (settings.paper, settings.margins)
  size = Vector { x: in_mm(paper.width), y: in_mm(paper.height) }
  expect is_same(page.paper.high, size)
  expect is_same(page.clip.low, Vector { x: in_mm(margins.left), y: in_mm(margins.top) })
  expect is_same(
    page.clip.high,
    size - Vector { x: in_mm(margins.right), y: in_mm(margins.bottom) },
  )
}

// The only black lines on the guide are the scale check's, which all have to be printed.
fn expect_scale_check(guide: Printed) {
  box = Area.round(guide.ink.flat_map(ink => [ink.line.from, ink.line.to]))
  said = guide.words.first_where(note => note.starts_with("This box should"))
    else panic("there's no scale check")
  numbers = said.words().list().filter_map(word => word.to_float())
  unit = if said.ends_with(" in.") { 25.4 } else { 1.0 }
  expect is_same(box.high - box.low, Vector { x: numbers[0], y: numbers[1] } * unit)
  expect guide.clip.has(box.low) and guide.clip.has(box.high)
}

// The drawing's lines at their finished size, from its first point, with the paper upright.
fn finished(drawing: Drawing, settings: Settings, orientation: Orientation) -> List<Line> {
  strokes = drawing.strokes.map(stroke => stroke.points.map(point => Vector.of(point)))
  bounds = Area.round(strokes.flat_map(places => places))
  scale = match settings.size {
    :wide(width) => in_mm(width) / (bounds.high.x - bounds.low.x)
    :tall(height) => in_mm(height) / (bounds.high.y - bounds.low.y)
  }

  turn = if orientation == :portrait { 0.0 } else { 90.0.to_radians() }
  strokes.flat_map(places => {
    placed = places.map(place => ((place - strokes[0][0]) * scale).turned(turn))
    List.filled_by(placed.size, i => Line { from: placed[max(i - 1, 0)], to: placed[i] })
  })
}

// Cuts and glues the sheets, and expects to see the whole drawing and no other ink. The drawing has
// to begin at the top left of its bounds, so that its first line is sheet 1's too.
pub fn expect_poster(file: Str, drawing: Drawing, settings: Settings, orientation: Orientation) {
  pages = read_pages(file)
  for page in pages { expect_paper(page, settings) }
  expect_scale_check(pages[0])
  sheets = assemble(pages[1..])
  expect_joins(sheets)
  expect_overlaps(sheets, settings.overlap)

  origin = sheets[0].page.ink[0].line.from
  lines = finished(drawing, settings, orientation)
  for sheet in sheets {
    for ink in sheet.page.ink {
      (from, to) = (sheet.corner + ink.line.from - origin, sheet.corner + ink.line.to - origin)
      expect lines.any(line => is_same(line.from, from) and is_same(line.to, to))
      expect ink.width.is_near(in_mm(settings.pen), 0.002)
    }
  }

  // What could be hidden is at least half of an overlap wide, so these steps can't pass over it.
  edge = in_mm(settings.pen) / 2.0 - 0.01
  for line in lines {
    steps = ((line.to - line.from).length() / 2.5).to_int_clamped() + 1
    for step in 0..=steps {
      middle = origin + line.from + (line.to - line.from) * (F64(step) / F64(steps))
      for (x, y) in [(0.0, 0.0), (edge, 0.0), (-edge, 0.0), (0.0, edge), (0.0, -edge)] {
        expect shows_ink(sheets, middle + Vector { x, y })
      }
    }
  }
}

// Where sheet 1's printable area begins as it hangs, measured from the drawing's first point.
pub fn first_corner(file: Str, orientation: Orientation) -> Vector {
  Printed { clip, ink, .. } = read_pages(file)[1]
  origin = ink[0].line.from
  match orientation {
    :portrait => clip.low - origin
    :landscape => Vector { x: clip.low.y - origin.y, y: origin.x - clip.high.x }
  }
}
