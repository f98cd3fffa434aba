import test_tabs { css, open_tab }

with test_tabs

test "the page opens on the moth, with its sheets under it" {
  tab = open_tab("/")
  expect tab.count(css(".board .tile")) == 20 and tab.count(css(".board .zone")) == 4
}
