// The cutting mat that the student draws on. The poster's sheets slide in under the drawing.
import /site/src/rules/artwork { Enlargement }
import /site/src/rules/drawing { board }
import /site/src/studio
import ./shapes { Box, Lines, in_mm, view_box }
import ./tiles { Tiles }

pub view Board() {
  <svg class="board" viewBox={view_box(board)} role="img" aria-label="Drawing board">
    if studio.poster is some(poster) {
      <g transform={onto_board(poster.artwork.enlargement)}><Tiles poster={poster}/></g>
    }
    for i, zone in studio.drawing.zones key i { <Box class="zone" box={zone}/> }
    <Lines class="ink" lines={studio.drawing.segments()}/>
  </svg>
}

// The transform that undoes an enlargement.
fn onto_board(enlargement: Enlargement) -> Text {
  Enlargement { crop, scale, reach } = enlargement
  shrink = F64(scale.on_board) / F64(scale.on_paper)
  "translate({in_mm(crop.left)} {in_mm(crop.top)}) scale({shrink}) translate({in_mm(-reach)} {in_mm(-reach)})"
}
