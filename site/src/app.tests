import test_tabs { css, open_tab }

with test_tabs

test "the page opens on the ram, with its ten tiles and its seams" {
  tab = open_tab("/")
  expect tab.count(css(".tile")) == 10 and tab.count(css(".seams")) == 1
  expect tab.attribute(css(".hollow"), "aria-label") == "The outline to fill: Ram’s head"
}
