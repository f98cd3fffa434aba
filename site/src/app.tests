import test_tabs { css, open_blank_tab, open_tab }
import ./helpers { summary }

with test_tabs

test "the page opens on the moth, with its sheets under it" {
  tab = open_tab("/")
  expect tab.count(css(".board .tile")) == 20 and tab.count(css(".board .zone")) == 4
  expect summary(tab) == ["20 sheets of A4", "120 × 87.5 cm on landscape sheets"]
}

test "saved work that breaks the limits isn't used" {
  tab = open_blank_tab()
  tab.store(:local, "drawing", `{"strokes":[{"points":[{"x":-5,"y":999999999}]}]}`)
  tab.store(:local, "settings", `{"overlap":0}`)
  tab.visit("/")
  expect summary(tab)[0] == "20 sheets of A4"
}

test "saved blanks that can't be read, or don't fit the poster, aren't used" {
  tab = open_blank_tab()
  tab.store(:local, "blanks", each(`{"row":4}`, `[{"row":0,"column":0}]`, `[{"row":5,"column":1}]`))
  tab.visit("/")
  expect summary(tab)[0] == "20 sheets of A4"
}

test "every step fits a phone" {
  tab = open_tab("/")
  tab.resize(360, 740)
  for choice in Step.all {
    tab.click(choice.label)
    expect not tab.overflows_horizontally(css("html"))
  }
}

test "clicking and typing at random breaks nothing" {
  set_time_limit(120s)
  open_tab("/").run_random_steps(60)
}
