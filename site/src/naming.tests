import test_tabs { BrowserTab, css, wait }
import ./notebook { Notebook }
import ./testing/games { finished_work }
import ./testing/player { choose, open_studio }
import ./testing/readings { headline, is_within }
import ./testing/samples { named, patchwork }
import ./testing/stored { stock }

with test_tabs

fn are_apart(tab: BrowserTab, selector: Str) -> Bool {
  boxes = tab.bounding_boxes(css(selector))
  boxes.size.all_below(i => not boxes[..i].any(other => other.overlaps(boxes[i])))
}

test "the widest names fit wherever they're shown, beside a figure that fills the board" {
  set_time_limit(120s)
  (width, height) = each((320, 568), (390, 800), (568, 340), (740, 360), (1280, 800))
  (design, next) = (named("W".repeat(24), patchwork), named("M".repeat(24), patchwork))
  tab = open_studio(width, height)
  stock(tab, [design, next], notes: Notebook { latest: [finished_work(:kept(design), :potter)] })
  choose(tab, "Potter", design.code())
  wait(2s)
  expect headline(tab) == "You made {design.name} in 12 pushes"
  expect are_apart(tab, "h1, header button")
  words = tab.bounding_box(css(".farewell"))
  expect not tab.bounding_boxes(css(".fired .body")).any(tile => tile.overlaps(words))
  expect are_apart(tab, "#board, .allowance, #headline, #detail, .tools")
  bench = tab.bounding_box(css("#board"))
  expect tab.bounding_boxes(css(".farewell, .farewell *")).all(box => is_within(box, bench))
  expect not tab.overflows_horizontally(css("html, #chooser, .farewell button"))
  tab.click(css("#chooser"))
  expect not tab.overflows_horizontally(css(".gallery, .figure"))
  tab.click("More for {design.name}")
  tab.click("Delete")
  expect not tab.overflows_horizontally(css("dialog.confirm"))
}
