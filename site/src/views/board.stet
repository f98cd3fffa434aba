// The cutting mat that the student draws on. The poster's sheets slide in under the drawing.
import /site/src/input/gesture { Gesture, Tool }
import /site/src/input/vector { Vector }
import /site/src/rules/artwork { Enlargement }
import /site/src/rules/drawing { Drawing, board }
import /site/src/studio
import ./shapes { Box, Lines, in_mm, view_box }
import ./tiles { Tiles }

pub view Board(tool: Tool, is_mirrored: Bool) {
  var gesture: Gesture? = none
  var pointer = 0

  // What the eraser has left so far. It isn't saved until the eraser is lifted.
  var remains: Drawing? = none

  fn begin(event: PointerEvent) {
    if event.button != 0 or @gesture is not none { return }
    @pointer = event.id
    @gesture = Gesture(tool, is_mirrored, place_of(event))
    if tool == :eraser { @remains = studio.drawing }
    follow(event)
  }

  fn follow(event: PointerEvent) {
    if event.id != @pointer { return }
    if edit @gesture is some(held) {
      held.move_to(place_of(event))
      if edit @remains is some(drawing) { held.erase(edit drawing) }
    }
  }

  fn finish(event: PointerEvent) {
    if event.id != @pointer { return }
    held = @gesture else return
    var drawing = copy (@remains else studio.drawing)
    held.finish(edit drawing)
    abandon()
    studio.edit_drawing(drawing)
  }

  fn abandon() {
    @gesture = none
    @remains = none
  }

  // Undo, or another tab, can change the drawing in the middle of a gesture.
  task abandon_when_overtaken {
    restart on studio.drawing

    abandon()
  }

  task abandon_at_escape {
    run while @gesture is not none

    await Window.wait_for_key("Escape")
    abandon()
  }

  <svg
    class="board tool-{tool.name}"
    viewBox={view_box(board)}
    role="img"
    aria-label="Drawing board"
    on.pointerdown={begin(event)}
    on.pointermove={follow(event)}
    on.pointerup={finish(event)}
    on.pointercancel={if event.id == @pointer { abandon() }}
  >
    if studio.outcome is :planned(_, poster) {
      <g transform={onto_board(poster.artwork.enlargement)}><Tiles poster={poster}/></g>
    }
    <Box class="board-edge" box={board}/>
    if studio.drawing.strokes.is_empty() and @gesture is none {
      <text class="invitation" x={in_mm(board.middle().x)} y={in_mm(board.middle().y)}>
        "Draw something big"
      </text>
    }
    if is_mirrored {
      <path class="mirror" d="M{in_mm(board.middle().x)} 0V{in_mm(board.bottom)}"/>
    }
    <g class="drawn"><Marks drawing={@remains else studio.drawing}/></g>
    if @gesture is some(held) { <g class="draft"><Marks drawing={held.additions()}/></g> }
  </svg>
}

view Marks(drawing: Drawing) {
  for i, zone in drawing.zones key i { <Box class="zone" box={zone}/> }
  <Lines class="ink" lines={drawing.segments()}/>
}

fn place_of(event: PointerEvent) -> Vector {
  Vector { x: event.x, y: event.y } * (F64(board.right) / event.width)
}

// The transform that undoes an enlargement.
fn onto_board(enlargement: Enlargement) -> Text {
  Enlargement { crop, scale, reach } = enlargement
  shrink = F64(scale.on_board) / F64(scale.on_paper)
  "translate({in_mm(crop.left)} {in_mm(crop.top)}) scale({shrink}) translate({in_mm(-reach)} {in_mm(-reach)})"
}
