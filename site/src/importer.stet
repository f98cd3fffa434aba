// What the student is bringing in, and the drawing that it would give. It all outlasts the dialog,
// so that a stray click outside that loses nothing. A picture is held by the lightbox.
import ./input/coordinates { Notation }
import ./input/opening { open_file }
import ./input/outline { Unreadable }
import ./input/reading { Reading }
import ./lightbox
import ./photo/tracing { Controls }
import ./studio

pub const example =
  "# A house, and then its door\n0,40 0,100 80,100 80,40 40,0 0,40\n30,100 30,65 50,65 50,100"

pub var is_open = false
pub var text = ""

// Saved coordinates and the example need no notation, so a file and the example start it afresh.
pub var notation = Notation {}

var file_refusal: Text? = none

// What the preview is of.
type Source = refused_file(reason: Text) | picture | text

live source: Source = if @file_refusal is some(reason) {
  :refused_file(reason)
} else if lightbox.file is not none {
  :picture
} else {
  :text
}

pub live reading: Reading? = match @source {
  :refused_file(reason) => Reading { outcome: :refused(reason) }
  :picture => lightbox.tracing
  :text => Reading.of_text(@text, @notation)
}

pub live is_out_of_date = open_files.running or (@source == :picture and lightbox.is_out_of_date)
pub live can_accept = not @is_out_of_date and @reading?.outcome is some(:found(_))

// A file's refusal takes the preview's place until the student moves on, in one of these ways.
pub type Move = open | write(Text) | adjust(Controls) | remove_picture

pub fn move_on(move: Move) {
  @file_refusal = none
  match move {
    :open => @is_open = true
    :write(written) => @text = written
    :adjust(controls) => lightbox.set_controls(controls)
    :remove_picture => lightbox.clear()
  }
}

pub action open_files(files: List<File>) {
  restart if running

  file = files.first() else return
  move_on(:open)
  @notation = Notation {}
  opened = await open_file(file) catch Unreadable(problem) {
    @file_refusal = problem.reason
    return
  }

  match take opened {
    :picture(picture) => lightbox.show(file, picture)
    :text(written) => {
      @text = written
      lightbox.clear()
    }
  }
}

pub fn set_notation(next: Notation) { @notation = next }

pub fn try_example() {
  @text = example
  @notation = Notation {}
}

pub fn accept() {
  if @can_accept and @reading?.outcome is some(:found(drawing)) {
    studio.replace_drawing(drawing)
    close()
  }
}

pub fn close() { @is_open = false }
