// A poster's sheets, as they'd lie on a cutting mat.
import /site/src/rules/cell { Side }
import /site/src/rules/poster { Poster }
import ./shapes { Box, Lines, in_mm }

pub view Tiles(poster: Poster) {
  live number_size = in_mm(min(poster.grid.across.step, poster.grid.down.step)) / 9.0

  <g class="paper">
    for cell in poster.sheets key (cell.row, cell.column) {
      <Box class="tile" class.blank={poster.blanks.has(cell)} box={poster.grid.tile(cell)}/>
    }
  </g>
  <g class="tile-numbers" font-size={@number_size}>
    for index, cell in poster.sheets key index {
      tile = poster.grid.tile(cell)
      <text x={in_mm(tile.left) + @number_size * 0.5} y={in_mm(tile.top) + @number_size * 1.25}>
        "{index + 1}"
      </text>
    }
  </g>
}

pub view Skipped(poster: Poster) {
  for cell in poster.grid.cells() key (cell.row, cell.column) {
    if not poster.sheets.has(cell) { <Box class="skipped" box={poster.grid.tile(cell)}/> }
  }
}

// The lines along which two sheets meet.
pub view Seams(poster: Poster) {
  live joins = poster.sheets.flat_map(cell => {
    joined = [Side.top, Side.left].filter(side => poster.sheets.has(cell.beside(side)))
    joined.map(side => poster.grid.seams_round(cell).side(side))
  })

  <Lines class="seams" lines={@joins}/>
}
