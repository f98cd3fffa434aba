import /site/src/rules/fixtures { drawing_of }
import /site/src/rules/geometry { Rect }
import /site/src/rules/paper { Margins, Orientation }
import /site/src/rules/plan { Plan }
import /site/src/rules/units { mm }
import ./reader { read_pages }
import ./student { expect_poster }

type Place = Int where 0 <= it <= 700

// The two dots fix the scale, and a unit is a millimetre.
fn square_with(strokes: List<List<(Int, Int)>>) -> Drawing {
  drawing_of([[(0, 0)], [(700, 700)]] + strokes)
}

test "cutting and gluing the sheets rebuilds the whole drawing at its size, in one piece" (
  more: List<(Place, Place, Place, Place)>,
  chosen: Settings,
  orientation: Orientation,
  slide: Point?,
) {
  set_time_limit(120s)
  drawing = square_with(more.map(((a, b, c, d)) => [(a, b), (c, d)]))
  settings = Settings { ..chosen, size: :wide(700 * mm) }
  file = as_pdf(Plan(drawing, settings).poster(orientation, slide), settings.units)
  expect_poster(file, drawing, settings, orientation)
}

// Lines at random seldom come near a corner, which is where a sheet could hide one that it doesn't
// share an edge with. So this draws round the inside of some tiles, and leaves the others blank.
test "no sheet hides the edge of another, whichever are skipped" (
  picks: List<u8>,
  chosen: Settings,
  orientation: Orientation,
  slide: (Place, Place),
) {
  set_time_limit(120s)
  settings = Settings { ..chosen, size: :wide(700 * mm), pen: mm }
  shift = Point { x: slide.0 * mm, y: slide.1 * mm }
  grid = Plan(square_with([]), settings).poster(orientation, shift).grid
  cells = grid.cells()
  picked = cells.filter(cell => picks.any(pick => cells[Int(pick) % cells.size] == cell))
  drawing = square_with(picked.map(cell => just_inside(grid.tile(cell))))
  file = as_pdf(Plan(drawing, settings).poster(orientation, shift), settings.units)
  expect_poster(file, drawing, settings, orientation)
}

fn just_inside(tile: Rect) -> List<(Int, Int)> {
  (left, right) = ((tile.left / mm + 2).clamp(0, 700), (tile.right / mm - 2).clamp(0, 700))
  (top, bottom) = ((tile.top / mm + 2).clamp(0, 700), (tile.bottom / mm - 2).clamp(0, 700))
  [(left, top), (right, top), (right, bottom), (left, bottom), (left, top)]
}

test "whichever way up the sheets hang, the margins are where the printer has them" {
  margins = Margins { left: 1 * mm, top: 2 * mm, right: 3 * mm, bottom: 14 * mm }
  plan = Plan(drawing_of([[(0, 0), (9, 9)]]), Settings { size: :wide(90 * mm), margins })
  file = as_pdf(plan.poster(each(Orientation.portrait, Orientation.landscape), none), :metric)
  for page in read_pages(file) {
    expect Rect.between((page.clip.low * 10.0).rounded(), (page.clip.high * 10.0).rounded())
      == Rect { left: 10, top: 20, right: 2070, bottom: 2830 }
  }
}
