// The assembly map, where a sheet is picked to preview it, and a skipped place to add one there.
import extra/zoomable { Zoomable }
import extra/zoomable/zoom { Zoom }
import widgets/list_keys
import /site/src/print/assembly_map { Miniature, assembly_map }
import /site/src/rules/cell { Cell }
import /site/src/rules/geometry { Point, Rect, Segment }
import /site/src/rules/grid { Grid }
import /site/src/rules/poster { Poster }
import /site/src/rules/units { mm }
import /site/src/studio
import ./printout_view { Shapes }
import ./shapes { Box, Lines, view_box }

const map_room = Rect { left: 0, top: 0, right: 160 * mm, bottom: 160 * mm }
const top_left = Cell { row: 0, column: 0 }

pub view SheetMap(poster: Poster, page: Int, on.pick: Int) {
  live miniature = Miniature(poster, map_room)

  // On a phone, a large poster's places are too small to tap until they're enlarged.
  var enlarged = Zoom()

  // A map can have hundreds of places, so Tab stops at just one, and the arrow keys go from there.
  var last_focused = top_left
  live tab_stop = if poster.grid.has(@last_focused) { @last_focused } else { top_left }

  fn choose(cell: Cell) {
    number = poster.number_of(cell) else studio.add_sheet(cell) else return
    on.pick(number)
  }

  fn hear(event: KeyEvent, cell: Cell) {
    if event.alt or event.ctrl or event.meta { return }
    if event.key is "Enter" | " " {
      choose(cell)
    } else {
      Window.focus(id_of(place_after(event.key, cell, poster.grid) else return))
      @enlarged = Zoom()  // Or the focus could move out of sight.
    }

    event.prevent_default()
    event.stop_propagation()
  }

  <Zoomable class="map-frame" label="Zoomable map" fills zoom={edit @enlarged}>
    <svg
      class="map"
      style.--scale={@enlarged.scale}
      viewBox={view_box(@miniature.box.grown(mm))}
      role="group"
      aria-label="Map of the sheets"
    >
      <g aria-hidden="true"><Shapes shapes={assembly_map(poster, @miniature)}/></g>
      for cell in poster.grid.cells() key (cell.row, cell.column) {
        number = poster.number_of(cell)
        box = @miniature.rect(poster.grid.tile(cell))
        if number is none { <Lines class="plus" lines={plus_in(box)}/> }
        <Box
          class="pick"
          class.skipped={number is none}
          class.picked={number == page}
          box={box}
          id={id_of(cell)}
          role="button"
          tabindex={if cell == @tab_stop { 0 } else { -1 }}
          aria-label={label_for(cell, number)}
          on.click={choose(cell)}
          on.focus={@last_focused = cell}
          on.keydown={hear(event, cell)}
        />
      }
    </svg>
  </Zoomable>
}

fn id_of(cell: Cell) -> HtmlName { "place-{cell.row}-{cell.column}" }

// Where a key leads from this place, or none if it isn't one that moves.
fn place_after(key: Str, cell: Cell, grid: Grid) -> Cell? {
  if list_keys.move_for(key, :row) is some(move) {
    column = try list_keys.item_after(move, cell.column, grid.across.count, :stop, _ => true)
    return Cell { ..cell, column }
  }

  move = try list_keys.move_for(key, :column)
  Cell { ..cell, row: try list_keys.item_after(move, cell.row, grid.down.count, :stop, _ => true) }
}

fn label_for(cell: Cell, number: Int?) -> Text {
  place = "row {cell.row + 1}, column {cell.column + 1}"
  if number is some(known) { "Sheet {known}, at {place}" } else { "Add a sheet at {place}" }
}

fn plus_in(box: Rect) -> List<Segment> {
  (middle, arm) = (box.middle(), min(box.width(), box.height()) / 7)
  [Point { x: arm, y: 0 }, Point { x: 0, y: arm }].map(half => Segment {
    from: middle.minus(half),
    to: middle.plus(half),
  })
}
