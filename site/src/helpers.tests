// What the page tests share.
import json
import test_tabs { BrowserTab, becomes_true, css, open_blank_tab, open_tab, wait }
import ./rules/drawing { Drawing }
import ./rules/fixtures { drawing_of }
import ./rules/settings { Settings }

// It's twice as wide as it's tall. At 120 cm, its edges take 14 of 5 by 4 landscape sheets of A4.
pub const frame = drawing_of([
  [(20_000, 20_000), (100_000, 20_000), (100_000, 60_000), (20_000, 60_000), (20_000, 20_000)],
])

pub fn enter(tab: BrowserTab, field: Str, text: Str) {
  tab.type(field, text)
  tab.press("enter")
}

pub fn summary(tab: BrowserTab) -> List<Text> { tab.texts(css(".summary > :is(h2, p)")) }

// The poster's size, such as "120 × 60 cm".
pub fn size_in(tab: BrowserTab) -> Text { "{summary(tab)[1].cut_text(" on ").0}" }

// Clicks a button, and gives the file that it downloads.
pub fn download_by(tab: BrowserTab, button: Str) -> Text {
  wait(2s)  // Chromium drops the downloads after the tenth of a burst.
  earlier = tab.downloads().size
  tab.click(button)
  tab.downloads().get(earlier)?.text() else panic("nothing was downloaded")
}

pub fn open_with(drawing: Drawing, settings: Settings = Settings {}) -> BrowserTab {
  tab = open_blank_tab()
  tab.store(:local, "drawing", json.encode(drawing))
  tab.store(:local, "settings", json.encode(settings))
  tab.visit("/")
  tab
}

pub fn on_seams(drawing: Drawing, settings: Settings = Settings {}) -> BrowserTab {
  tab = open_with(drawing, settings)
  tab.click("Place the seams")
  tab
}

// The board is 120 across and 90 down.
pub fn press_at(tab: BrowserTab, x: F64, y: F64) {
  tab.point_at(css(".board"), x, y)
  tab.pointer_down()
}

pub fn drag_on_board(tab: BrowserTab, from: (F64, F64), to: (F64, F64)) {
  press_at(tab, from.0, from.1)
  tab.point_at(css(".board"), to.0, to.1)
  tab.pointer_up()
}

// The lines on the board, as the coordinates of their points to the nearest of those units.
pub fn shown_points(tab: BrowserTab) -> List<(Int, Int)> {
  data = tab.attribute(css(".drawn .ink"), "d") else ""
  numbers = data.replace("M", " M ").replace("L", " L ").words().list()
  numbers.chunks(3).list().filter(it => it[0] == "L").map(it => (nearest(it[1]), nearest(it[2])))
}

fn nearest(number: Str) -> Int { ((number.to_int() else panic("not a number")) + 500) / 1000 }

// The rest are for the dialog that Paste or open shows.

pub fn paste(tab: BrowserTab, text: Str) {
  tab.click("Paste or open")
  tab.type("Coordinates", text)
  tab.click("Replace the drawing")
}

pub type Way = by_button | dropped_on_dialog | dropped_on_mat

pub fn open_file(tab: BrowserTab, name: Str, bytes: [u8], kind: Str = "", way: Way = :by_button) {
  tab.add_file(name, kind, bytes)
  match way {
    :by_button => tab.type(css("dialog input[type=file]"), name)
    :dropped_on_dialog => tab.drop_files(css(".import-panes"), [name])
    :dropped_on_mat => {
      if tab.count(css("dialog")) > 0 { tab.click("Cancel") }
      tab.drop_files(css(".mat"), [name])
    }
  }
}

pub fn with_picture(bytes: [u8]) -> BrowserTab {
  tab = open_tab("/")
  tab.click("Paste or open")
  open_file(tab, "page", bytes)
  _ = settled(tab)
  tab
}

pub const working = "Working… This preview is out of date."

// What the preview says.
pub fn said(tab: BrowserTab) -> List<Text> { tab.texts(css(".import-preview p")) }

// What it says once it's up to date.
pub fn settled(tab: BrowserTab) -> List<Text> {
  expect becomes_true(10s, () => not said(tab).has(working))
  said(tab)
}

// Replaces the drawing, and checks that it's 120 cm wide and within 2% of this tall.
pub fn comes_to(tab: BrowserTab, height: F64) -> Bool {
  tab.click("Replace the drawing")
  (size_in(tab).strip_prefix("120 × ")?.cut(' ').0.to_float() else 0.0).is_near(
    height,
    0.02 * height,
  )
}
