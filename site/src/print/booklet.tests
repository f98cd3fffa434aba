import /site/src/rules/drawing { Zone, board }
import /site/src/rules/fixtures { drawing_of, stroke }
import /site/src/rules/geometry { Rect }
import /site/src/rules/paper { Margins, Orientation }
import /site/src/rules/plan { Plan }
import /site/src/rules/units { mm }
import ./reader { read_pages }
import ./student { expect_poster }

type Place = Int where 0 <= it <= 700

// The two dots fix the scale, and a unit is a millimetre.
fn square_with(strokes: List<List<(Int, Int)>>) -> Drawing {
  drawing_of([[(0, 0)], [(700, 700)]] + strokes)
}

test "cutting and gluing the sheets rebuilds the whole drawing at its size, in one piece" (
  more: List<(Place, Place, Place, Place)>,
  chosen: Settings,
  orientation: Orientation,
  slide: Point?,
) {
  set_time_limit(120s)
  drawing = square_with(more.map(((a, b, c, d)) => [(a, b), (c, d)]))
  settings = Settings { ..chosen, size: :wide(700 * mm) }
  file = as_pdf(Plan(drawing, settings).poster(orientation, slide), settings.units)
  expect_poster(file, drawing, settings, orientation)
}

// Lines at random seldom come near a corner, which is where a sheet could hide one that it doesn't
// share an edge with. So this draws round the inside of some tiles, and leaves the others blank.
test "no sheet hides the edge of another, whichever are skipped" (
  picks: List<u8>,
  chosen: Settings,
  orientation: Orientation,
  slide: (Place, Place),
) {
  set_time_limit(120s)
  settings = Settings { ..chosen, size: :wide(700 * mm), pen: mm }
  shift = Point { x: slide.0 * mm, y: slide.1 * mm }
  grid = Plan(square_with([]), settings).poster(orientation, shift).grid
  cells = grid.cells()
  picked = cells.filter(cell => picks.any(pick => cells[Int(pick) % cells.size] == cell))
  drawing = square_with(picked.map(cell => just_inside(grid.tile(cell))))
  file = as_pdf(Plan(drawing, settings).poster(orientation, shift), settings.units)
  expect_poster(file, drawing, settings, orientation)
}

fn just_inside(tile: Rect) -> List<(Int, Int)> {
  (left, right) = ((tile.left / mm + 2).clamp(0, 700), (tile.right / mm - 2).clamp(0, 700))
  (top, bottom) = ((tile.top / mm + 2).clamp(0, 700), (tile.bottom / mm - 2).clamp(0, 700))
  [(left, top), (right, top), (right, bottom), (left, bottom), (left, top)]
}

test "whichever blanks are chosen, the sheets glue together and each keeps its drawing" (
  more: List<(Place, Place, Place, Place)>,
  picks: List<u8>,
  chosen: Settings,
  orientation: Orientation,
  slide: Point?,
) {
  set_time_limit(120s)
  drawing = square_with(more.map(((a, b, c, d)) => [(a, b), (c, d)]))
  settings = Settings { ..chosen, size: :wide(700 * mm) }
  planned = Plan(drawing, settings).poster(orientation, slide)
  places = planned.grid.cells()
  var poster = copy planned
  for pick in picks {
    cell = places[Int(pick) % places.size]
    poster = (if poster.sheets.has(cell) {
      poster.skipping(cell)
    } else {
      poster.adding(cell)
    }) catch _ {
      continue
    }
  }

  file = as_pdf(poster, settings.units)
  expect_poster(file, drawing, settings, orientation)
  (before, after) = (read_pages(as_pdf(planned, settings.units)), read_pages(file))
  for index, cell in planned.sheets {
    number = poster.number_of(cell) else continue
    expect after[number].ink.map(it => it.line) == before[index + 1].ink.map(it => it.line)
  }
}

test "whichever way up the sheets hang, the margins are where the printer has them" {
  margins = Margins { left: 1 * mm, top: 2 * mm, right: 3 * mm, bottom: 14 * mm }
  plan = Plan(drawing_of([[(0, 0), (9, 9)]]), Settings { size: :wide(90 * mm), margins })
  file = as_pdf(plan.poster(each(Orientation.portrait, Orientation.landscape), none), :metric)
  for page in read_pages(file) {
    expect Rect.between((page.clip.low * 10.0).rounded(), (page.clip.high * 10.0).rounded())
      == Rect { left: 10, top: 20, right: 2070, bottom: 2830 }
  }
}

type Across = Int where 0 <= it <= 120_000
type Down = Int where 0 <= it <= 90_000
type Places = List<(Across, Down)> where 1 <= it.size <= 4

// The proofs say nothing about a call that panics. A tiny drawing that's enlarged to 5 m, beside a
// protected area that's as wide as the board, makes the largest numbers.
test "any drawing that can have its size gives a PDF" (
  strokes: List<Places>,
  boxes: List<(Across, Down, Across, Down)>,
  settings: Settings,
  slide: Point?,
) {
  set_time_limit(120s)
  zones = boxes.filter_map(
    ((a, b, c, d)) => Zone.of(Rect.between(Point { x: a, y: b }, Point { x: c, y: d }))
  )
  drawing = Drawing {
    strokes: strokes.map(places => stroke(places.map(((x, y)) => (Int(x), Int(y))))),
    zones,
  }

  plan = Plan(drawing, settings) catch _ { return }
  poster = plan.poster(settings.orientation, slide)
  expect as_pdf(poster, settings.units).count("/Type /Page ") == poster.sheets.size + 1
}

test "a tiny drawing can be enlarged to the longest side, on the least printable area" {
  set_time_limit(120s)
  drawing = Drawing { ..drawing_of([[(0, 0), (1, 1), (0, 1)]]), zones: [board] }
  settings = Settings {
    size: :wide(5000 * mm),
    pen: 10 * mm,
    paper: :letter,
    margins: Margins.all(26 * mm),
    overlap: 30 * mm,
  }

  for orientation in Orientation.all {
    poster =
      Plan(drawing, settings).poster(orientation, Point { x: Int.max_value(), y: Int.min_value() })
    expect_poster(as_pdf(poster, settings.units), drawing, settings, orientation)
  }
}
