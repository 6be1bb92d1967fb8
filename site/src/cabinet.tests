import test_tabs { css, open_tab, wait }
import ./puzzle { Level, Recipe }
import ./testing/games { finished_work }
import ./testing/player { choose, open_house, press_all, solve_by_keys }
import ./testing/readings { corners_in, drawn, headline, pushes, titles }
import ./testing/samples { bars_design, house, house_code, house_design, named }
import ./testing/stored { folder_key, stock }

with test_tabs

test "kept figures follow the nine, and the page comes back to the last one with its work" {
  tab = open_house()
  expect titles(tab)[8..] == ["Cat", "House", "Bars"]
  expect tab.texts(css(".part-area")) == ["24", "16", "2½"] and pushes(tab) == "6 of 6 pushes left"
  choose(tab, "Potter", house_code)
  press_all(tab, "n e left up")
  tab.reload()
  expect tab.texts(css("#chooser")) == ["House · Potter"] and pushes(tab) == "4 of 5 pushes left"
  choose(tab, "Potter", "fox")
  tab.reload()
  expect tab.texts(css("#chooser")) == ["Fox · Potter"]
}

test "a kept figure wins its own medals and picture, and Next follows the gallery" {
  set_time_limit(120s)
  tab = open_tab("/")
  tab.set_frame_rate(4)
  stock(tab, [house_design])
  choose(tab, "Apprentice", "cat")
  solve_by_keys(tab, Recipe { figure: :cat, level: :apprentice, seed: 2 })
  wait(2s)
  tab.click("Next: House")
  for level in Level.all {
    solve_by_keys(tab, Recipe { figure: :kept(house_design), level, seed: 2 })
    expect headline(tab).starts_with("You made House in ")
    wait(2s)
    tab.click(css(if level == :master { ".farewell .primary" } else { ".others :first-child" }))
  }

  expect tab.texts(css("#chooser")) == ["Ram’s head · Master"]
  tab.reload()
  tab.click(css("#chooser"))
  card = "#figure-{house_code}"
  expect tab.count(css("{card} .won")) == 3 and tab.count(css("{card} .picture .slab")) == 3
  expect tab.count(css(".won")) == 4
}

test "a potter sees the outlines of a square and its hole, and no seams" {
  tab = open_house()
  choose(tab, "Potter", bars_design.code())
  expect pushes(tab) == "6 of 6 pushes left" and tab.count(css(".seams, .part-area")) == 0
  rim = corners_in(tab.attribute(css(".mold .rim"), "d") else panic("there's no rim"))

  // Twice a step's distance from the middle is the side of the square that it's on.
  sides = rim.chunks(2).list().map(step => {
    max((step[0].x + step[1].x - 14).abs(), (step[0].y + step[1].y - 12).abs())
  })

  expect sides.sorted() == List.filled(16, 4) + List.filled(24, 6)
}

test "a second tab takes up the moves on a kept figure" {
  first = open_house()
  second = open_tab("/")
  press_all(first, "n e left up")
  wait(1s)
  expect pushes(second) == "5 of 6 pushes left" and drawn(second, 0) == drawn(first, 0)
}

test "a frozen tab doesn't save over the moves that it missed on a kept figure" {
  tab = open_house()
  key = folder_key(house_design)
  other = open_tab("/", browser: "other")
  stock(other, [house_design])
  choose(other, "Apprentice", house_code)
  press_all(other, "n e left up")
  tab.store(:local, key, other.stored(:local, key), is_heard: false)
  press_all(tab, "n n up")
  expect pushes(tab) == "5 of 6 pushes left" and tab.is_disabled("Undo")
  expect tab.stored(:local, key) == other.stored(:local, key)
}

test "a tab whose figure has gone goes to the ram's head, even if it was frozen" {
  tab = open_house("Potter")
  press_all(tab, "n e")
  tab.store(:local, folder_key(house_design), none, is_heard: each(true, false))
  press_all(tab, "left up")
  expect tab.texts(css("#chooser")) == ["Ram’s head · Potter"] and tab.is_disabled("Turn left")
  expect pushes(tab) == "12 of 12 pushes left"
  tab.reload()
  expect tab.texts(css("#chooser")) == ["Ram’s head · Potter"] and titles(tab)[9..] == ["Bars"]
}

test "a kept figure leaves the nine's notebook alone, so an older version can still read that" {
  tab = open_house()
  choose(tab, "Apprentice", "fox")
  press_all(tab, "n r")
  before = tab.stored(:local, "lean-the-clay")
  choose(tab, "Apprentice", house_code)
  press_all(tab, "n left")
  expect before is not none and tab.stored(:local, "lean-the-clay") == before
}

test "a folder that was saved before there were matches still opens, with its usual allowance" {
  old_folder = `{"design":"CODE","rank":0,"notes":{"figure":{"kept":"CODE"},"level":"apprentice",`
    + `"latest":[{"recipe":{"figure":{"kept":"CODE"},"level":"apprentice","seed":2},"placements":[`
    + `{"pushes":[{"edge":0,"notches":1}],"turns":0,"corner":{"x":17,"y":9}},`
    + `{"pushes":[],"turns":0,"corner":{"x":-3,"y":12}},`
    + `{"pushes":[],"turns":0,"corner":{"x":-6,"y":1}}]}],"finished":[]}}`

  tab = open_tab("/")
  tab.store(:local, folder_key(house_design), old_folder.replace("CODE", house_code))
  choose(tab, "Apprentice", house_code)
  expect drawn(tab, 0) == "M17,9 17,3 21,1 21,7Z" and pushes(tab) == "5 of 6 pushes left"
}

test "a folder that's damaged or misfiled costs no other figure" {
  tab = open_house()
  damaged = each(some("dodo".text()), tab.stored(:local, folder_key(bars_design)))
  tab.store(:local, folder_key(house_design), damaged, is_heard: false)
  tab.reload()
  expect titles(tab)[9..] == ["Bars"] and tab.texts(css("#chooser")) == ["Ram’s head · Apprentice"]
}

test "a kept figure's game goes on when the browser is full, and a move saves it once there's room" {
  tab = open_house()
  tab.set_storage_full(true)
  press_all(tab, "n e left up")
  expect tab.count(css(".toast", showing: "no room to save your work")) == 1
  choose(tab, "Apprentice", bars_design.code())
  tab.set_storage_full(false)
  choose(tab, "Apprentice", house_code)
  press_all(tab, "n r")
  tab.reload()
  expect pushes(tab) == "5 of 6 pushes left"
}

test "a long gallery opens at once, and then draws all of its pictures" {
  set_time_limit(120s)
  designs = List.filled_by(8, number => named("House {number}", house))
  works = designs.map(design => finished_work(:kept(design), :apprentice))
  tab = open_tab("/")
  stock(tab, designs, notes: Notebook { finished: works })
  tab.click(css("#chooser"))
  expect tab.count(css(".won")) == 8 and tab.count(css(".picture")) < 8
  wait(1s)
  expect tab.count(css(".picture")) == 8
}

test "work that a full browser couldn't save still shows after a visit, but not after a reload" {
  tab = open_tab("/#figure={house_code}")
  tab.set_storage_full(true)
  press_all(tab, "n e left up")
  tab.set_storage_full(false)
  for figure in ["ram", house_code] { choose(tab, "Apprentice", figure) }
  expect pushes(tab) == "5 of 6 pushes left"
  tab.reload()
  expect pushes(tab) == "6 of 6 pushes left"
}
