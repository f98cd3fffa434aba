// The assembly map, where a sheet is picked to preview it, and a skipped place to add one there.
import /site/src/print/assembly_map { Miniature, assembly_map }
import /site/src/rules/cell { Cell }
import /site/src/rules/geometry { Point, Rect, Segment }
import /site/src/rules/poster { Poster }
import /site/src/rules/units { mm }
import /site/src/studio
import ./printout_view { Shapes }
import ./shapes { Box, Lines, view_box }

const map_room = Rect { left: 0, top: 0, right: 160 * mm, bottom: 160 * mm }

pub view SheetMap(poster: Poster, page: Int, on.pick: Int) {
  live miniature = Miniature(poster, map_room)

  fn choose(cell: Cell) {
    number = poster.number_of(cell) else studio.add_sheet(cell) else return
    on.pick(number)
  }

  <svg
    class="map"
    viewBox={view_box(@miniature.box.grown(mm))}
    role="group"
    aria-label="Map of the sheets"
  >
    <g aria-hidden="true"><Shapes shapes={assembly_map(poster, @miniature)}/></g>
    for cell in poster.grid.cells() key (cell.row, cell.column) {
      number = poster.number_of(cell)
      box = @miniature.rect(poster.grid.tile(cell))
      if number is none { <Lines class="plus" lines={plus_in(box)}/> }
      <Box
        class="pick"
        class.skipped={number is none}
        class.picked={number == page}
        box={box}
        role="button"
        aria-label={label_for(cell, number)}
        on.click={choose(cell)}
      />
    }
  </svg>
}

fn label_for(cell: Cell, number: Int?) -> Text {
  place = "row {cell.row + 1}, column {cell.column + 1}"
  if number is some(known) { "Sheet {known}, at {place}" } else { "Add a sheet at {place}" }
}

fn plus_in(box: Rect) -> List<Segment> {
  (middle, arm) = (box.middle(), min(box.width(), box.height()) / 7)
  [Point { x: arm, y: 0 }, Point { x: 0, y: arm }].map(half => Segment {
    from: middle.minus(half),
    to: middle.plus(half),
  })
}
