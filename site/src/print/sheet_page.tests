import /site/src/rules/fixtures { in_mm }
import /site/src/rules/grid { Grid }
import /site/src/rules/paper { Format, Overlap }
import ./page_fixtures { ring, words }

test "a sheet says which it is, and which sheets its edges go over and under" {
  expect words(sheet_page(ring, 5, :metric))
    == ["5", "cut · over 3", "glue · under 8", "Sheet 5 of 8 · row 2, column 3", "50 mm"]
  expect words(sheet_page(ring, 7, :imperial))
    == ["7", "cut", "cut · over 6", "glue · under 8", "Sheet 7 of 8 · row 3, column 2", "2 in"]
}

test "the cut runs through the marks, and the glue is beyond the opposite seam" {
  shapes = sheet_page(ring, 2, :metric).shapes
  cut = in_mm(10, 5, 10, 292)
  expect shapes.has(line(cut.top_left(), cut.bottom_right(), :cut, weight: 300, is_dashed: true))
  expect shapes.filter(shape => shape is :patch(_, _)) == [:patch(in_mm(200, 5, 205, 292), :glue)]
  expect shapes.filter_map(shape => if shape is :ring(it) { it.middle.x } else { none })
    == [10 * mm, 10 * mm, 200 * mm, 200 * mm]
}

test "the scale bar is as long as it says" {
  for (units, length) in [(System.metric, 50_000.0), (System.imperial, 50_800.0)] {
    shapes = sheet_page(ring, 1, units).shapes
    expect shapes[shapes.size - 2] is :lines(bar) and bar.segments[0].length() == length
  }
}

test "the drawing is printed in ink, as thick as the pen" {
  cell = ring.sheets[1]
  expect sheet_page(ring, 2, :metric).shapes
    .has(:lines(Strokes { segments: ink(ring, cell), tone: :ink, weight: 2 * mm }))
}

test "on any paper, the printer can reach each scale bar, line and start of a note" (
  format: Format,
  overlap: Overlap,
  units: System,
) {
  poster = Poster(ring.artwork, Grid(ring.artwork.area, format, overlap, Point { x: 0, y: 0 }))
  for number in 1..=poster.sheets.size {
    for shape in sheet_page(poster, number, units).shapes {
      if shape is :label(it) { expect format.printable().has(it.at) }
      if shape is :lines(it) and it.tone != :ink {
        expect it.segments.all(each => format.printable().holds(Rect.between(each.from, each.to)))
      }
    }
  }
}

test "a mark's cross is slanted, meets at its middle and is inside its ring" {
  [_, :lines(falling), :lines(rising)] =
    mark(Point { x: 5000, y: 9000 }, 4000) else panic("a mark is a ring and a cross")
  expect (falling.segments + rising.segments).map(it => (it.from.x, it.from.y, it.to.x, it.to.y))
    == [(2200, 6200, 7800, 11_800), (7800, 6200, 2200, 11_800)]
}
