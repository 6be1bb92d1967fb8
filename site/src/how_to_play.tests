import test_tabs { css, open_tab, wait }

with test_tabs

test "the help leans a square and a triangle, and lists the keys" {
  tab = open_tab("/")
  tab.click("How to play")
  expect tab.attribute(css("dialog .clay-cream .body"), "d") == "M1,1 4,1 4,4 1,4Z"
  wait(2.5s)
  expect tab.attribute(css("dialog .clay-cream .body"), "d") == "M5,1 8,1 4,4 1,4Z"
  expect tab.attribute(css("dialog .clay-red .body"), "d") == "M16,1 13,4 9,4Z"
  tab.click("Keys")
  expect tab.is_visible("Hold the next edge") and not tab.is_visible("New scramble")
  for words in [
    "Match your score", "Cut a figure", "Keep it", "Copy link", "Cut a copy", "Delete",
  ] {
    expect tab.has_text(css("dialog"), "“{words}”")
  }

  tab.click("Keys for cutting")
  expect tab.is_visible("Put a corner at the ring")
  tab.click("Close")
  expect tab.count(css("dialog")) == 0
}
