// Brings in a drawing as pasted coordinates or SVG, from a file of either, or by tracing a picture.
import uploads
import widgets/dialog
import /site/src/input/coordinates { Notation }
import /site/src/input/reading { Reading, is_svg }
import /site/src/input/svg { left_out_notice }
import /site/src/lightbox
import /site/src/photo/decoding { picture_in, starts_as_picture }
import /site/src/photo/tracing { Controls }
import /site/src/rules/drawing { board }
import /site/src/studio
import ./picture_pane { PictureControls, PicturePane }
import ./shapes { Box, Lines, view_box }

const largest_text = 4_000_000
const largest_picture = 25_000_000

const file_kinds = "image/jpeg,image/png,.svg,.txt,.csv"

const example =
  "# A house, and then its door\n0,40 0,100 80,100 80,40 40,0 0,40\n30,100 30,65 50,65 50,100"

// These outlast the dialog, so that a stray click outside it loses nothing.
var text = ""
var notation = Notation {}
var file_problem: Text? = none

pub var is_open = false

pub fn open() {
  @file_problem = none
  @is_open = true
}

pub action open_files(files: List<File>) {
  restart if running

  file = files.first() else return
  open()
  @notation = Notation {}
  start = await Files.read_bytes(Files.slice(file, 0, 512)) else []
  problem = if starts_as_picture(start) {
    await open_picture(file)
  } else {
    await open_text(file, start)
  }

  @file_problem = problem.map(it => "{Files.name(file)} {it}.")
}

// These two return what's wrong with the file, if anything is.
fn open_picture(file: File) -> Text? {
  if Files.size(file) > largest_picture { return "is over 25 MB, which is too large" }
  lightbox.show(file, await picture_in(file) else return "is damaged, so it can't be opened")
  none
}

fn open_text(file: File, start: [u8]) -> Text? {
  if Files.content_type(file) is "image/jpeg" | "image/png" {
    return "is damaged, or isn't really a JPEG or a PNG"
  }

  // Its kind comes before its size, or a large photo of the wrong kind would seem just too large.
  other_kind = "isn't a JPEG, a PNG, an SVG or a text file of coordinates"
  if start.has(0) or start.starts_with("%PDF") { return other_kind }
  if Files.size(file) > largest_text { return "is over 4 MB, which is too large" }
  @text = await Files.read_text(file) else return other_kind
  lightbox.clear()
  none
}

fn try_example() {
  @text = example
  @notation = Notation {}
}

fn adjust(controls: Controls) {
  @file_problem = none
  lightbox.set_controls(controls)
}

fn remove_picture() {
  @file_problem = none
  lightbox.clear()
}

pub view ImportDialog() {
  live has_picture = lightbox.file is not none
  live reading: Reading? = if @file_problem is some(problem) {
    Reading { outcome: :refused(problem) }
  } else if @has_picture {
    lightbox.tracing
  } else {
    Reading.of_text(@text, @notation)
  }

  live is_out_of_date = open_files.running or (@file_problem is none and lightbox.is_out_of_date)

  fn accept() {
    if @is_out_of_date { return }
    some(:found(drawing)) = @reading?.outcome else return
    studio.replace_drawing(drawing)
    @is_open = false
  }

  <dialog.Dialog
    class="import"
    class.with-picture={@has_picture}
    aria-label="Paste or open a drawing"
    on.close={@is_open = false}
  >
    <form on.submit={accept()}>
      <h2>"Paste or open a drawing"</h2>
      if @has_picture {
        <p class="muted">
          "Drag the four corners onto the page's, and choose its shape to straighten it."
          <span class="wide-only">
            " The arrow keys move a corner too, and further with Shift."
          </span>
        </p>
      } else {
        <p class="muted">
          "Open a photo of a drawing on paper, and it's traced. Or put each stroke on a line, as x,y"
          " pairs in any units. Two columns from a spreadsheet work too, with a blank row between"
          " strokes, and so does an SVG. To keep seams out of a box, add a line with two of its"
          " corners, such as “protect 30,65 50,100”."
        </p>
      }
      <uploads.DropZone class="import-panes" on.files={open_files(value)}>
        if lightbox.file is some(file) and lightbox.controls is some(controls) {
          <PicturePane
            file={file}
            frame={controls.frame}
            on.move={adjust(Controls { ..controls, frame: value })}
          />
        } else {
          <textarea
            aria-label="Coordinates"
            autofocus
            spellcheck="false"
            placeholder={example}
            value={edit @text}
            on.input={@file_problem = none}
          ></textarea>
        }
        <Preview reading={@reading} is_out_of_date={@is_out_of_date}/>
      </uploads.DropZone>
      if lightbox.controls is some(controls) {
        <PictureControls
          controls={controls}
          on.adjust={adjust(value)}
          on.remove={remove_picture()}
        />
      } else {
        <div class="import-options">
          <label>
            <input type="checkbox" checked={edit @notation.is_y_up} disabled={is_svg(@text)}/>
            "y points up, as on a graph"
          </label>
          <label>
            <input
              type="checkbox"
              checked={edit @notation.has_decimal_commas}
              disabled={is_svg(@text)}
            />
            "Commas are decimal points"
          </label>
        </div>
      }
      <footer>
        <uploads.FileButton accept={file_kinds} multiple={false} on.files={open_files(value)}>
          "Open a file"
        </uploads.FileButton>
        <button type="button" class="end" on.click={@is_open = false}>"Cancel"</button>
        <button
          class="primary"
          disabled={@is_out_of_date or @reading?.outcome is not some(:found(_))}
        >
          "Replace the drawing"
        </button>
      </footer>
    </form>
  </dialog.Dialog>
}

view Preview(reading: Reading?, is_out_of_date: Bool) {
  <div class="import-preview" class.out-of-date={is_out_of_date} role="status">
    if is_out_of_date {
      <p class="working"><span class="spinner"></span>"Working… This preview is out of date."</p>
    }
    if reading is some(shown) {
      <Result reading={shown}/>
    } else if not is_out_of_date {
      <button type="button" class="link" on.click={try_example()}>"Try the example"</button>
    }
  </div>
}

view Result(reading: Reading) {
  match reading.outcome {
    :refused(reason) => <p class="danger">{reason}</p>
    :found(drawing) => {
      <svg viewBox={view_box(board)} aria-hidden="true">
        for i, zone in drawing.zones key i { <Box class="zone" box={zone}/> }
        <Lines class="ink" lines={drawing.segments()}/>
      </svg>
      <p>
        "{drawing.strokes.size.with_noun("stroke", "strokes")}, {drawing.point_count().with_noun("point", "points")}"
      </p>
    }
  }
  match reading.left_out {
    :nothing | :items(0) | :specks(0) => {}
    :items(count) => <p class="warning">{left_out_notice(count)}</p>
    :specks(count) => <p>"{count.with_noun("speck was", "specks were")} left out."</p>
  }
}
