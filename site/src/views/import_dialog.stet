// The dialog that takes pasted coordinates or SVG, a file of either, or a picture to trace.
import uploads
import widgets/dialog
import /site/src/importer
import /site/src/input/coordinates { Notation }
import /site/src/input/opening { file_kinds }
import /site/src/input/reading { Reading, is_svg }
import /site/src/input/svg { left_out_notice }
import /site/src/lightbox
import /site/src/photo/tracing { Controls }
import /site/src/rules/drawing { board }
import ./picture_pane { PictureControls, PicturePane }
import ./shapes { Box, Lines, view_box }

pub view ImportDialog() {
  live has_picture = lightbox.file is not none

  <dialog.Dialog
    class="import"
    class.with-picture={@has_picture}
    aria-label="Paste or open a drawing"
    on.close={importer.close()}
  >
    <form on.submit={importer.accept()}>
      <h2>"Paste or open a drawing"</h2>
      <Help has_picture={@has_picture}/>
      <uploads.DropZone class="import-panes" on.files={importer.open_files(value)}>
        <SourcePane/>
        <Preview reading={importer.reading} is_out_of_date={importer.is_out_of_date}/>
      </uploads.DropZone>
      if lightbox.controls is some(controls) {
        <PictureControls
          controls={controls}
          on.adjust={importer.move_on(:adjust(value))}
          on.remove={importer.move_on(:remove_picture)}
        />
      } else {
        <NotationBoxes notation={importer.notation} is_disabled={is_svg(importer.text)}/>
      }
      <footer>
        <uploads.FileButton
          accept={file_kinds}
          multiple={false}
          on.files={importer.open_files(value)}
        >
          "Open a file"
        </uploads.FileButton>
        <button type="button" class="end" on.click={importer.close()}>"Cancel"</button>
        <button class="primary" disabled={not importer.can_accept}>"Replace the drawing"</button>
      </footer>
    </form>
  </dialog.Dialog>
}

view Help(has_picture: Bool) {
  if has_picture {
    <p class="muted">
      "Drag the four corners onto the page's, and choose its shape to straighten it."
      <span class="wide-only">" The arrow keys move a corner too, and further with Shift."</span>
    </p>
  } else {
    <p class="muted">
      "Open a photo of a drawing on paper, and it's traced. Or put each stroke on a line, as x,y"
      " pairs in any units. Two columns from a spreadsheet work too, with a blank row between"
      " strokes, and so does an SVG. To keep seams out of a box, add a line with two of its"
      " corners, such as “protect 30,65 50,100”."
    </p>
  }
}

view SourcePane() {
  if lightbox.file is some(file) and lightbox.controls is some(controls) {
    <PicturePane
      file={file}
      frame={controls.frame}
      on.move={importer.move_on(:adjust(Controls { ..controls, frame: value }))}
    />
  } else {
    <textarea
      aria-label="Coordinates"
      autofocus
      spellcheck="false"
      placeholder={importer.example}
      value={importer.text}
      on.input={importer.move_on(:write(value))}
    ></textarea>
  }
}

view NotationBoxes(notation: Notation, is_disabled: Bool) {
  <div class="import-options">
    <label>
      <input
        type="checkbox"
        checked={notation.is_y_up}
        disabled={is_disabled}
        on.change={importer.set_notation(Notation { ..notation, is_y_up: checked })}
      />
      "y points up, as on a graph"
    </label>
    <label>
      <input
        type="checkbox"
        checked={notation.has_decimal_commas}
        disabled={is_disabled}
        on.change={importer.set_notation(Notation { ..notation, has_decimal_commas: checked })}
      />
      "Commas are decimal points"
    </label>
  </div>
}

view Preview(reading: Reading?, is_out_of_date: Bool) {
  <div class="import-preview" class.out-of-date={is_out_of_date} role="status">
    if is_out_of_date {
      <p class="working"><span class="spinner"></span>"Working… This preview is out of date."</p>
    }
    if reading is some(shown) {
      <Result reading={shown}/>
    } else if not is_out_of_date {
      <button type="button" class="link" on.click={importer.try_example()}>
        "Try the example"
      </button>
    }
  </div>
}

view Result(reading: Reading) {
  match reading.outcome {
    :refused(reason) => <p class="danger">{reason}</p>
    :found(drawing) => {
      <svg viewBox={view_box(board)} aria-hidden="true">
        for i, zone in drawing.zones key i { <Box class="zone" box={zone}/> }
        <Lines class="ink" lines={drawing.segments()}/>
      </svg>
      <p>
        "{drawing.strokes.size.with_noun("stroke", "strokes")}, {drawing.point_count().with_noun("point", "points")}"
      </p>
    }
  }
  match reading.left_out {
    :nothing | :items(0) | :specks(0) => {}
    :items(count) => <p class="warning">{left_out_notice(count)}</p>
    :specks(count) => <p>"{count.with_noun("speck was", "specks were")} left out."</p>
  }
}
