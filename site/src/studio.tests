import json
import random
import test_tabs { BrowserTab, css, open_tab }
import ./helpers { download_by, drag_on_board, enter, frame, open_with, paste, size_in }
import ./input/coordinates
import ./rules/drawing { Zone }
import ./rules/geometry { Rect }

with test_tabs

const corner = "0,0 100,0 100,50\nprotect 90,0 100,10"
const square_corner = "0,0 0,120 120,120"

fn choose_new(tab: BrowserTab, item: Str) {
  tab.click("New")
  tab.click(item)
}

fn offers_previous(tab: BrowserTab) -> Bool {
  tab.click("New")
  is_offered = tab.is_enabled("Previous drawing")
  tab.press("escape")
  is_offered
}

// All of the drawing, to the last unit. It's empty for a board with no lines.
fn coordinates_in(tab: BrowserTab) -> Text {
  if tab.is_disabled("Save coordinates") { "" } else { download_by(tab, "Save coordinates") }
}

test "a replaced drawing comes back whole after samples, an empty board and a reload" {
  tab = open_tab("/")
  expect not offers_previous(tab)
  paste(tab, corner)
  expect not offers_previous(tab)
  pasted = coordinates_in(tab)
  for item in ["Fern", "Night sky", "Empty board"] { choose_new(tab, item) }
  tab.reload()
  choose_new(tab, "Previous drawing")
  expect size_in(tab) == "120 × 60 cm"
  expect coordinates_in(tab) == pasted and pasted.contains("\nprotect ")
  expect not offers_previous(tab)
}

test "two of a student's drawings change places, and Undo puts both back" {
  tab = open_tab("/")
  paste(tab, corner)
  paste(tab, square_corner)
  choose_new(tab, "Previous drawing")
  expect size_in(tab) == "120 × 60 cm"
  tab.click("Undo")
  expect size_in(tab) == "120 × 120 cm"
  tab.reload()
  choose_new(tab, "Previous drawing")
  expect size_in(tab) == "120 × 60 cm"
  choose_new(tab, "Previous drawing")
  expect size_in(tab) == "120 × 120 cm"
}

test "a sample that's been drawn on is the student's own" {
  tab = open_tab("/")
  paste(tab, corner)
  choose_new(tab, "Fern")
  fern = coordinates_in(tab)
  drag_on_board(tab, (10.0, 20.0), (100.0, 20.0))
  drawn_on = coordinates_in(tab)
  expect drawn_on.starts_with(fern) and drawn_on.lines().size == fern.lines().size + 1
  choose_new(tab, "Empty board")
  tab.reload()
  choose_new(tab, "Previous drawing")
  expect coordinates_in(tab) == drawn_on
}

test "bringing a drawing back leaves the settings as they are now" {
  tab = open_with(frame)
  choose_new(tab, "Moon moth")
  enter(tab, "Width", "80")
  choose_new(tab, "Previous drawing")
  expect size_in(tab) == "80 × 40 cm"
}

test "a board that has only protected areas isn't kept" {
  tab = open_with(frame)
  choose_new(tab, "Empty board")
  tab.click("Protect")
  drag_on_board(tab, (60.0, 20.0), (100.0, 40.0))
  expect tab.count(css(".board .zone")) == 1
  choose_new(tab, "Previous drawing")
  expect coordinates_in(tab) == coordinates.write(frame) and not offers_previous(tab)
}

test "a drawing that was saved with more protected areas than can be made now comes back whole" {
  zone: Zone = Rect { left: 0, top: 0, right: 9000, bottom: 9000 }
  tab = open_with(Drawing { ..frame, zones: List.filled(most_zones + 1, zone) })
  choose_new(tab, "Empty board")
  choose_new(tab, "Previous drawing")
  expect tab.count(css(".board .zone")) == most_zones + 1
}

test "a replacement that can't be saved still works, and loses no drawing at a reload" {
  tab = open_with(frame)
  tab.set_storage_full(true)
  paste(tab, square_corner)
  choose_new(tab, "Previous drawing")
  expect size_in(tab) == "120 × 60 cm"
  choose_new(tab, "Previous drawing")
  expect size_in(tab) == "120 × 120 cm"
  tab.reload()
  expect coordinates_in(tab) == coordinates.write(frame)
}

test "a tab that missed another's replacement doesn't save over the kept drawing" {
  tab = open_tab("/")
  choose_new(tab, "Fern")
  tab.store(:local, "drawing", json.encode(Desk { kept: frame }), is_heard: false)
  match each(0..3) {
    0 => choose_new(tab, "Night sky")
    1 => tab.click("Undo")
    else => drag_on_board(tab, (10.0, 20.0), (100.0, 20.0))
  }

  tab.reload()
  choose_new(tab, "Previous drawing")
  expect coordinates_in(tab) == coordinates.write(frame)
}

type Move =
  | paste(Text)
  | empty
  | sample(Sample)
  | previous
  | draw
  | undo
  | redo
  | reload
  | other_tab

const every_move: List<Move> = [
  :paste(corner), :paste(square_corner), :empty, :sample(:moth), :sample(:fern), :sample(:sky),
  :previous, :draw, :undo, :redo, :reload, :other_tab,
]

// The two drawings as coordinates, and whether the student has had a hand in the board's.
data Model { board: Text, is_own: Bool, kept: Text? = none }

fn Model.replaced_by(self, board: Text, is_own: Bool) -> Model {
  if board == @board { return self }
  Model { board, is_own, kept: if @is_own { @board } else { @kept } }
}

test "whatever is done in two tabs, the last of the student's drawings to be replaced is kept" {
  set_time_limit(120s)

  // A session is slow, so there are just a few, and each makes every move twice in its own order.
  // Undo and Redo come in extra pairs, since they'd seldom have a step to take.
  var rng = random.new(each(1, 2, 3, 4))
  var runs = (every_move + every_move).map(move => List<Move>.filled(1, move))
  runs.extend(List.filled(3, [:undo, :redo]))
  rng.shuffle(edit runs)

  tabs = [open_tab("/"), open_tab("/")]
  var model = Model { board: coordinates_in(tabs[0]), is_own: false }
  var past = [List<Model>(), []], future = [List<Model>(), []], at = 0
  for turn, move in runs.flat_map(run => run) {
    (tab, before) = (tabs[at], copy model)
    match move {
      :paste(text) => {
        paste(tab, text)
        model = model.replaced_by(coordinates.write(coordinates.read(text)), true)
      }
      :empty => {
        choose_new(tab, "Empty board")
        model = model.replaced_by("", false)
      }
      :sample(sample) => {
        choose_new(tab, sample.label)
        model = model.replaced_by(coordinates.write(sample.drawing()), false)
      }
      :previous => if model.kept is some(kept) and kept != model.board {
        choose_new(tab, "Previous drawing")
        model = model.replaced_by(kept, true)
      }
      :draw => {
        drag_on_board(tab, (10.0, 20.0 + F64(turn)), (100.0, 20.0))
        model = Model { ..model, board: coordinates_in(tab), is_own: true }
      }
      :undo => if past[at].pop() is some(earlier) {
        tab.click("Undo")
        future[at].push(replace(edit model, earlier))
      }
      :redo => if future[at].pop() is some(later) {
        tab.click("Redo")
        past[at].push(replace(edit model, later))
      }
      :reload => {
        tab.reload()
        (past[at], future[at]) = ([], [])
      }
      :other_tab => at = 1 - at
    }

    if model != before {
      (past[1 - at], future[1 - at]) = ([], [])
      if move is not :undo | :redo {
        past[at].push(before)
        future[at].clear()
      }
    }

    expect coordinates_in(tabs[at]) == model.board
    expect offers_previous(tabs[at]) == (model.kept is some(kept) and kept != model.board)
  }
}
