// Follows the hints on the page, going only by the coach's words and the marks on the bench.
import test_tabs { BrowserTab, css, wait }
import ../drawing
import ../grid { Point }
import ./player { arrow_for, drag, point_to, press_arrows, swipe, touch }
import ./readings { corners_in, detail, drawn, mark, middle_of, patches }

pub type Means = mouse | finger | keys

pub fn finish_by_hints(tab: BrowserTab, means: Means, most_moves: Int = 200) {
  for _ in 0..most_moves {
    if tab.count(css(".picture")) == 1 { return }
    if tab.count(css(".hint-place")) == 0 {
      for _ in 0..2 {
        if means == :finger { tab.tap("Hint") } else { tab.press("h") }
      }
    }

    // The tests that use keys leave motion on, so a tile may still be gliding.
    if means == :keys { wait(500ms) }
    follow_hint(tab, means)
  }
}

// Makes the one move that the hint asks for. Only the tests by mouse leave an edge held, and only
// those by keys waste a push, so any other that's told of these has gone wrong.
pub fn follow_hint(tab: BrowserTab, means: Means) {
  match detail(tab) {
    "Tap the blue pin, and lean the tile to meet the dashes." => {
      hold_blue_pin(tab, means)
      expect tab.count(css(".hinted.held")) == 1
      follow_hint(tab, means)
    }
    "Drag along the gold edge until the tile meets the dashes." => lean_to_dashes(tab, means)
    "It needs room to lean, so drag it along the arrow." => {
      spot = mark(tab, ".hint-room")
      expect tab.count(css(".hint-shape, .hinted")) == 0
      slide_onto(tab, means, spot)
      if means == :mouse { expect mark(tab, ".selected .body") == spot }
    }
    "It has the right shape, so drag it there." => slide_onto(tab, means, mark(tab, ".hint-place"))
    "Turn it left." => match means {
      :mouse => tab.click("Turn left")
      :finger => tab.tap("Turn left")
      :keys => tab.press("shift+r")
    }
    "Turn it right." | "It needs room to lean, so turn it right." => match means {
      :mouse => tab.click("Turn right")
      :finger => touch(tab, middle_of(tab, picked_index(tab)))
      :keys => tab.press("r")
    }
    words if words.starts_with("Tap the gold pin to let go") and means == :mouse => {
      tab.click(css(".held .head"))
      expect tab.count(css(".held")) == 0
      follow_hint(tab, means)
    }
    "Its last push is one that you can’t spare, so unlean it." if means == :keys => tab.press("u")
    words => panic("can't follow “{words}”")
  }
}

fn picked_index(tab: BrowserTab) -> Int {
  id = tab.attribute(css(".tile.selected"), "id") else panic("no tile is picked up")
  id.replace("tile-", "").to_int() else panic("{id} isn't a tile")
}

fn hold_blue_pin(tab: BrowserTab, means: Means) {
  match means {
    :mouse => tab.click(css(".hinted .head"))
    :finger => touch(tab, patches(tab, ".hinted .head")[0].middle)
    :keys => while tab.count(css(".hinted.held")) == 0 { tab.press("e") }
  }
}

fn slide_onto(tab: BrowserTab, means: Means, path: Str) {
  index = picked_index(tab)
  way = corners_in(path).sorted()[0].minus(corners_in(drawn(tab, index)).sorted()[0])
  match means {
    :mouse => drag(tab, index, F64(way.x), F64(way.y))
    :finger => swipe(tab, middle_of(tab, index), drawing.at(way))
    :keys => press_arrows(tab, way)
  }
}

// Keys go just one notch, and then the hint is read again.
fn lean_to_dashes(tab: BrowserTab, means: Means) {
  (index, dashes) = (picked_index(tab), mark(tab, ".hint-shape"))
  (before, after) = (corners_in(drawn(tab, index)), corners_in(dashes))
  ways = List.filled_by(before.size, i => after[i].minus(before[i]))
  edge = [0, 1, 2, 3].first_where(it => tab.count(css("#pin-{it}.hinted")) == 1)
    else panic("no pin is blue")
  expect ways[edge] == Point {} and ways[(edge + 1) % ways.size] == Point {}

  far = ways.sorted_indexes((a, b) => a.dot(a) > b.dot(b))[0]
  match means {
    // The tile is taken just inside the corner that has furthest to go, and that's led to its
    // dashes.
    :mouse => {
      grip = drawing.at(before[far]).mix(middle_of(tab, index), 0.1)
      point_to(tab, grip.x, grip.y)
      tab.pointer_down()
      point_to(tab, grip.x + F64(ways[far].x), grip.y + F64(ways[far].y))
      tab.pointer_up()
      expect drawn(tab, index) == dashes
    }
    :finger => swipe(tab, middle_of(tab, index), drawing.at(ways[far]))
    :keys => {
      press_arrows(tab, arrow_for(ways[far]))
      tab.press("escape")
    }
  }
}
