// What the page tests share.
import json
import test_tabs { BrowserTab, css, open_blank_tab }
import ./rules/drawing { Drawing }
import ./rules/fixtures { drawing_of }
import ./rules/settings { Settings }

// It's twice as wide as it's tall. At 120 cm, its edges take 14 of 5 by 4 landscape sheets of A4.
pub const frame = drawing_of([
  [(20_000, 20_000), (100_000, 20_000), (100_000, 60_000), (20_000, 60_000), (20_000, 20_000)],
])

pub fn enter(tab: BrowserTab, field: Str, text: Str) {
  tab.type(field, text)
  tab.press("enter")
}

pub fn summary(tab: BrowserTab) -> List<Text> { tab.texts(css(".summary > :is(h2, p)")) }

pub fn paste(tab: BrowserTab, text: Str) {
  tab.click("Paste or open")
  tab.type("Coordinates", text)
  tab.click("Replace the drawing")
}

pub fn open_with(drawing: Drawing, settings: Settings = Settings {}) -> BrowserTab {
  tab = open_blank_tab()
  tab.store(:local, "drawing", json.encode(drawing))
  tab.store(:local, "settings", json.encode(settings))
  tab.visit("/")
  tab
}

// The board is 120 across and 90 down.
pub fn press_at(tab: BrowserTab, x: F64, y: F64) {
  tab.point_at(css(".board"), x, y)
  tab.pointer_down()
}

pub fn drag_on_board(tab: BrowserTab, from: (F64, F64), to: (F64, F64)) {
  press_at(tab, from.0, from.1)
  tab.point_at(css(".board"), to.0, to.1)
  tab.pointer_up()
}

// The lines on the board, as the coordinates of their points to the nearest of those units.
pub fn shown_points(tab: BrowserTab) -> List<(Int, Int)> {
  data = tab.attribute(css(".drawn .ink"), "d") else ""
  numbers = data.replace("M", " M ").replace("L", " L ").words().list()
  numbers.chunks(3).list().filter(it => it[0] == "L").map(it => (nearest(it[1]), nearest(it[2])))
}

fn nearest(number: Str) -> Int { ((number.to_int() else panic("not a number")) + 500) / 1000 }
