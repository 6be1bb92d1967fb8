import random
import test_tabs { BrowserTab, css, open_blank_tab, open_tab, wait }
import ./testing/player { choose, drag, lean, open_studio, pick_from_menu, press_all }
import ./testing/readings { drawn, middle_of, pushes, tiles_shown }
import ./testing/samples { brow, house_code, house_link }
import ./testing/stored { all_stored }

with test_tabs

test "the work is still there after a reload, but a move that was undone isn't" {
  tab = open_tab("/")
  press_all(tab, "n left e right right escape r up ctrl+z")
  tab.reload()
  expect drawn(tab, 0) == "M16,10 16,7 18,9 18,12Z" and pushes(tab) == "12 of 13 pushes left"
}

test "a move that was redone is saved again" {
  tab = open_tab("/")
  press_all(tab, "n left ctrl+z ctrl+shift+z")
  tab.reload()
  expect drawn(tab, 0) == "M17,11 14,11 14,9 17,9Z"
}

test "a second tab takes up the first one's moves, and can't undo them away" {
  (first, second) = (open_tab("/"), open_tab("/"))
  press_all(second, "n n up")
  press_all(first, "n left")
  wait(1s)
  expect second.is_disabled("Undo")
  press_all(second, "up")
  first.reload()
  expect drawn(first, 0) == "M17,11 14,11 14,9 17,9Z" and drawn(first, 1) == "M21,9 19,7 19,3 21,5Z"
}

test "a notebook that can't be read gives a fresh ram" {
  tab = open_tab("/")
  tab.store(:local, "lean-the-clay", `{"figure": "dodo"}`, is_heard: false)
  tab.reload()
  expect pushes(tab) == "13 of 13 pushes left"
}

test "the game goes on when the browser has no room to save it" {
  tab = open_tab("/")
  tab.set_storage_full(true)
  press_all(tab, "n left left")
  wait(1s)
  expect drawn(tab, 0) == "M16,11 13,11 13,9 16,9Z"
}

test "when a phone is turned upright, the shelves move below the figure and the work stays" {
  tab = open_studio(844, 390)
  drag(tab, 0, -11.0, -9.0)
  lean(tab, 0, 0, -2.0, 0.0)
  tab.resize(390, 844)
  expect drawn(tab, 0) == "M7,2 4,2 2,0 5,0Z" and pushes(tab) == "12 of 13 pushes left"
  expect middle_of(tab, 4).y > 13.0
}

test "work that the first version of the page saved still opens" {
  corners = [(21, 11), (-5, 3), (20, 4), (-6, 14), (-4, 2), (21, 12), (-6, 3), (-2, 9), (16, -2)]
  worked = `{"pushes":[{"edge":0,"notches":2}],"turns":0,"corner":{"x":18,"y":10}}`
  others = corners.map(((x, y)) => `{"pushes":[],"turns":0,"corner":{"x":` + "{x},\"y\":{y}\}\}")
  old_notebook = `{"figure":"ram","level":"apprentice","finished":[],"latest":[`
    + `{"recipe":{"figure":"ram","level":"apprentice","seed":2},"placements":[`
    + "{worked},{others.join(",")}]\}]\}"

  tab = open_blank_tab()
  tab.store(:local, "lean-the-clay", old_notebook)
  tab.visit("/")
  expect drawn(tab, 0) == "M18,10 15,10 13,8 16,8Z" and pushes(tab) == "12 of 13 pushes left"
}

test "Start over can still be undone after the screen has turned" {
  tab = open_tab("/")
  press_all(tab, "n e left left")
  pick_from_menu(tab, "Start over")
  tab.resize(390, 844)
  expect tab.is_enabled("Undo")
  tab.click("Undo")
  expect pushes(tab) == "12 of 13 pushes left"
}

test "a tile that was set aside is still there when the screen turns and turns back" {
  tab = open_tab("/")
  press_all(tab, "n right right up")
  tab.resize(390, 844)
  tab.resize(1280, 800)
  wait(1s)
  expect drawn(tab, 0) == "M20,10 17,10 17,8 20,8Z"
}

table Act | keys: Str {
  pick    | "n"
  slide   | "right up"
  turn    | "r"
  lean    | "e left up escape"
  undo    | "ctrl+z"
  redo    | "ctrl+shift+z"
}

// All that a player has made, as the page shows it.
fn work_shown(tab: BrowserTab) -> List<Text> { tiles_shown(tab) + [pushes(tab)] }

test "turning the screen and turning it back changes nothing, whenever it's done" {
  set_time_limit(120s)
  var rng = random.new(each(0..3))
  (still, turning) = (open_tab("/", browser: "desk"), open_tab("/", browser: "phone"))
  for tab in [still, turning] { tab.set_frame_rate(4) }
  for act in [Act.pick] + List.filled_by(8, _ => Act.all[rng.below(Act.all.size)]) {
    for tab in [still, turning] { press_all(tab, act.keys) }
    turning.resize(390, 844)
    turning.resize(1280, 800)
    expect work_shown(turning) == work_shown(still)
    expect ["Undo", "Redo"].all(label => turning.is_enabled(label) == still.is_enabled(label))
  }
}

// Another tab slides the brow three squares left, while this one is frozen and doesn't hear of it.
fn miss_moves(tab: BrowserTab) {
  other = open_tab("/", browser: "other")
  press_all(other, "n left left left")
  tab.store(:local, "lean-the-clay", other.stored(:local, "lean-the-clay"), is_heard: false)
}

const missed_brow = "M15,11 12,11 12,9 15,9Z"

test "a tab that was frozen doesn't save over the moves that it missed" {
  tab = open_tab("/")
  miss_moves(tab)
  press_all(tab, "n n up")
  tab.reload()
  expect drawn(tab, 0) == missed_brow
}

test "whatever a frozen tab does first, the newer work is what it then shows and keeps" {
  tab = open_tab("/")
  press_all(tab, "n n e up escape up up ctrl+z")
  first = each("down", "r", "u", "ctrl+z", "ctrl+shift+z", "Start over", "New scramble", "ram")
  if first == "ram" { choose(tab, "Apprentice", "boat") }
  miss_moves(tab)
  match first {
    "ram" => choose(tab, "Apprentice", "ram")
    "Start over" | "New scramble" => pick_from_menu(tab, first)
    else => tab.press(first)
  }

  shown = work_shown(tab)
  expect drawn(tab, 0) == missed_brow and tab.is_disabled("Undo")
  tab.reload()
  expect work_shown(tab) == shown
}

test "a tile stays where it was set aside, after a look at its puzzle on the other bench" {
  tab = open_studio(390, 800)
  press_all(tab, "n up up")
  tab.resize(800, 390)
  match each("potter", "reload", "fox") {
    "potter" => {
      tab.click(css("#chooser"))
      for label in ["Potter", "Apprentice", "Close"] { tab.click(label) }
    }
    "reload" => tab.reload()
    else => for figure in ["fox", "ram"] { choose(tab, "Apprentice", figure) }
  }

  tab.resize(390, 800)
  expect drawn(tab, 0) == "M15,19 12,19 12,17 15,17Z"
}

test "a look from a window of the other shape leaves this one's tiles and its Undo" {
  first = open_studio()
  press_all(first, "n e right escape")
  pick_from_menu(first, "Start over")
  drag(first, 0, 4.0, 2.0)
  second = open_studio(600, 800)
  for figure in ["fox", "ram"] { choose(second, "Apprentice", figure) }

  // A test's tabs share one window, so the first has to get its own size back.
  first.resize(1280, 800)
  wait(1s)
  expect drawn(first, 0) == "M22,13 19,13 19,11 22,11Z"
  for _ in 0..2 { first.click("Undo") }
  expect pushes(first) == "12 of 13 pushes left"
}

// What the browser holds, apart from its note of which puzzle was opened last.
fn work_stored(tab: BrowserTab) -> List<(Text, Text?)> {
  all_stored(tab).filter(((key, _)) => key != "lean-the-clay-bookmark")
}

type Look = reload | other_level | other_figure | link

fn look(tab: BrowserTab, figure: Str, how: Look) {
  match how {
    :reload => tab.reload()
    :other_level => choose(tab, "Potter", figure)
    :other_figure => choose(tab, "Apprentice", "boat")
    :link => tab.visit(house_link)
  }

  choose(tab, "Apprentice", figure)
}

test "no way of looking at a puzzle, on either bench, changes its work or another tab's Undo" {
  set_time_limit(180s)
  figure = each("ram", house_code)
  (size, turned) = each(((1280, 800), (600, 800)), ((600, 800), (1280, 800)))
  var rng = random.new(u32(size.0))
  worker = open_studio(size.0, size.1)
  worker.visit(house_link)
  choose(worker, "Apprentice", figure)
  for _ in 0..4 { press_all(worker, "n {Act.all[rng.below(4)].keys} left up") }
  press_all(worker, "ctrl+z")
  (shown, stored) = (work_shown(worker), work_stored(worker))

  // The onlooker's screen is turned while it looks, and then turned back.
  onlooker = open_studio(size.0, size.1)
  for how in Look.all {
    onlooker.resize(turned.0, turned.1)
    look(onlooker, figure, how)
    onlooker.resize(size.0, size.1)
    expect work_shown(onlooker) == shown and work_shown(worker) == shown
    expect work_stored(worker) == stored
    expect worker.is_enabled("Undo") and worker.is_enabled("Redo")
  }
}

test "Undo goes back 200 steps, and no further" {
  set_time_limit(120s)
  tab = open_tab("/")
  tab.set_frame_rate(4)
  press_all(tab, "n {"left right ".repeat(100)} left")
  press_all(tab, "ctrl+z ".repeat(199))
  wait(1s)
  expect drawn(tab, 0) == brow and tab.is_enabled("Undo")
  tab.click("Undo")
  wait(1s)
  expect drawn(tab, 0) == "M17,11 14,11 14,9 17,9Z" and tab.is_disabled("Undo")
}

test "a reload opens the last puzzle that was chosen, or with no bookmark the last that was played" {
  tab = open_tab("/")
  press_all(tab, "n e left escape")
  choose(tab, "Potter", "fox")
  tab.reload()
  expect tab.texts(css("#chooser")) == ["Fox · Potter"]
  tab.store(:local, "lean-the-clay-bookmark", none, is_heard: false)
  tab.reload()
  expect tab.texts(css("#chooser")) == ["Ram’s head · Apprentice"]
  expect pushes(tab) == "12 of 13 pushes left"
}
