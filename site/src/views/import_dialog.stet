// Brings in a drawing as pasted coordinates or SVG, or from a file of either.
import uploads
import widgets/dialog
import /site/src/input/coordinates
import /site/src/input/outline { Unreadable }
import /site/src/input/svg { Imported }
import /site/src/rules/drawing { board }
import /site/src/studio
import ./shapes { Box, Lines, view_box }

const largest_file = 4_000_000

const example =
  "# A house, and then its door\n0,40 0,100 80,100 80,40 40,0 0,40\n30,100 30,65 50,65 50,100"

// These outlast the dialog, so that a stray click outside it loses nothing.
var text = ""
var is_y_up = false
var has_decimal_commas = false
var file_problem: Text? = none

pub var is_open = false

pub fn open() {
  @file_problem = none
  @is_open = true
}

pub action open_files(files: List<File>) {
  restart if running

  file = files.first() else return
  open()

  // Saved coordinates have commas between their numbers.
  @has_decimal_commas = false
  if Files.size(file) > largest_file {
    @file_problem = "{Files.name(file)} is over 4 MB, which is too large."
  } else if await Files.read_text(file) is some(contents) {
    @text = contents
  } else {
    @file_problem = "{Files.name(file)} isn't an SVG or a text file of coordinates."
  }
}

fn try_example() {
  @text = example
  @has_decimal_commas = false
}

type Reading = nothing | refused(Text) | found(Imported)

fn is_svg(text: Str) -> Bool { text.trim().starts_with("<") }

fn reading_of(text: Str, is_y_up: Bool, has_decimal_commas: Bool) -> Reading {
  if text.is_blank() { return :nothing }
  imported = {
    if is_svg(text) {
      svg.read(text)
    } else {
      Imported { drawing: coordinates.read(text, is_y_up, has_decimal_commas), left_out: 0 }
    }
  } catch Unreadable(problem) {
    return :refused(problem.reason)
  }

  :found(imported)
}

pub view ImportDialog() {
  live reading = if @file_problem is some(problem) {
    Reading.refused(problem)
  } else {
    reading_of(@text, @is_y_up, @has_decimal_commas)
  }

  fn accept() {
    :found(imported) = @reading else return
    studio.replace_drawing(imported.drawing)
    @is_open = false
  }

  <dialog.Dialog class="import" aria-label="Paste or open a drawing" on.close={@is_open = false}>
    <form on.submit={accept()}>
      <h2>"Paste or open a drawing"</h2>
      <p class="muted">
        "Put each stroke on a line, as x,y pairs in any units. Two columns from a spreadsheet work"
        " too, with a blank row between strokes, and so does an SVG. To keep seams out of a box,"
        " add a line with two of its corners, such as “protect 30,65 50,100”."
      </p>
      <uploads.DropZone class="import-panes" on.files={open_files(value)}>
        <textarea
          aria-label="Coordinates"
          autofocus
          spellcheck="false"
          placeholder={example}
          value={edit @text}
          on.input={@file_problem = none}
        ></textarea>
        <Preview reading={@reading}/>
      </uploads.DropZone>
      <div class="import-options">
        <label>
          <input type="checkbox" checked={edit @is_y_up} disabled={is_svg(@text)}/>
          "y points up, as on a graph"
        </label>
        <label>
          <input type="checkbox" checked={edit @has_decimal_commas} disabled={is_svg(@text)}/>
          "Commas are decimal points"
        </label>
      </div>
      <footer>
        <uploads.FileButton accept=".svg,.txt,.csv" multiple={false} on.files={open_files(value)}>
          "Open a file"
        </uploads.FileButton>
        <button type="button" class="end" on.click={@is_open = false}>"Cancel"</button>
        <button class="primary" disabled={@reading is not :found(_)}>"Replace the drawing"</button>
      </footer>
    </form>
  </dialog.Dialog>
}

view Preview(reading: Reading) {
  <div class="import-preview" role="status">
    match reading {
      :nothing => <button type="button" class="link" on.click={try_example()}>
        "Try the example"
      </button>
      :refused(reason) => <p class="danger">{reason}</p>
      :found(Imported { drawing, left_out }) => {
        <svg viewBox={view_box(board)} aria-hidden="true">
          for i, zone in drawing.zones key i { <Box class="zone" box={zone}/> }
          <Lines class="ink" lines={drawing.segments()}/>
        </svg>
        <p>
          "{drawing.strokes.size.with_noun("stroke", "strokes")}, {drawing.point_count().with_noun("point", "points")}"
        </p>
        if left_out > 0 {
          <p class="warning">{svg.left_out_notice(left_out)}</p>
        }
      }
    }
  </div>
}
