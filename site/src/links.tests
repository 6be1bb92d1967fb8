import test_tabs { BrowserTab, css, open_blank_tab, open_tab, role, wait }
import ./puzzle { Recipe }
import ./testing/player { choose, open_house, pick_from_card, press_all, solve_by_keys }
import ./testing/readings { headline, pushes, tiles_shown, titles }
import ./testing/samples { awkward_name, bars_design, forged, house, house_link, named }
import ./testing/stored { all_stored, stock }

with test_tabs

// The link's path and fragment.
fn copy_link(tab: BrowserTab, title: Str) -> Text {
  pick_from_card(tab, title, "Copy link")
  copied = tab.copied() else panic("nothing was copied")
  expect copied.starts_with("http") and tab.count(css(".toast", showing: "copied")) == 1
  tab.click("Close")
  "/#{copied.cut('#').1 else panic("the link has no fragment")}"
}

test "a friend gets the figure at their own level, with the same shapes, and loses no work" {
  sender = open_house("Potter")
  link = copy_link(sender, "House")
  expect link == house_link
  friend = open_tab("/", browser: "friend")
  choose(friend, "Potter", "ram")
  press_all(friend, "n e left n e left up")
  expect pushes(friend) == "10 of 12 pushes left"
  friend.visit(link)
  expect friend.texts(css("#chooser")) == ["House · Potter"] and friend.address() == "/"
  expect tiles_shown(friend) == tiles_shown(sender)

  press_all(friend, "n e left up")
  choose(friend, "Potter", "ram")
  expect pushes(friend) == "10 of 12 pushes left"
  again = open_tab(link, browser: "friend")
  expect titles(again)[9..] == ["House"] and pushes(again) == "4 of 5 pushes left"
}

test "deleting asks first, and takes a figure's work with it, and a reload doesn't bring it back" {
  tab = open_tab(house_link)
  press_all(tab, "n e left up")
  tab.click(css("#chooser"))
  tab.click("More for Cat")
  expect tab.texts(role(:menuitem)) == ["Cut a copy"]
  press_all(tab, "escape escape")
  pick_from_card(tab, "House", "Delete")
  expect tab.is_visible("Delete “House”?")
  tab.click("Cancel")
  tab.click("Close")
  expect pushes(tab) == "5 of 6 pushes left"
  pick_from_card(tab, "House", "Delete")
  tab.click("Delete")
  tab.reload()
  expect tab.texts(css("#chooser")) == ["Ram’s head · Apprentice"] and titles(tab).size == 9
  tab.visit(house_link)
  expect pushes(tab) == "6 of 6 pushes left"
}

test "a link acts once" {
  tab = open_tab(house_link)
  choose(tab, "Apprentice", "fox")
  tab.reload()
  expect tab.texts(css("#chooser")) == ["Fox · Apprentice"]
}

test "a link that's pasted over the gallery shows its figure, each time" {
  tab = open_tab("/")
  for _ in 0..2 {
    choose(tab, "Apprentice", "fox")
    tab.click(css("#chooser"))
    tab.visit(house_link)
    expect tab.count(css("dialog")) == 0 and tab.texts(css("#chooser")) == ["House · Apprentice"]
  }
}

test "a name is shown as it was typed, even after going through a link" {
  design = named(awkward_name, house)
  sender = open_tab("/")
  stock(sender, [design])
  tab = open_tab(copy_link(sender, awkward_name), browser: "friend")
  expect titles(tab)[9..] == [awkward_name]
  expect tab.texts(css("#chooser")) == ["{awkward_name} · Apprentice"]
  solve_by_keys(tab, Recipe { figure: :kept(design), level: :apprentice, seed: 2 })
  wait(2s)
  expect headline(tab) == "You made {awkward_name} in 3 pushes"
  expect tab.texts(css(".farewell h2")) == [awkward_name] and tab.count(css("b")) == 0
}

test "a link that can't be opened says so, and changes nothing" {
  link = each(
    house_link[..house_link.size - 5].text(),
    "/#figure={forged("a594", "a584")}",
    "/#figure=",
    "/#figur",
    "/#figure=%ff%",
  )

  first = open_tab("/")
  stock(first, [bars_design])
  choose(first, "Potter", "fox")
  press_all(first, "n e left up")
  (saved, shown) = (all_stored(first), tiles_shown(first))
  tab = open_tab(link)
  expect tab.count(css(".toast", showing: "That link couldn’t be opened.")) == 1
  expect all_stored(tab) == saved and tiles_shown(tab) == shown and titles(tab)[9..] == ["Bars"]
  tab.reload()
  expect tab.count(css(".toast")) == 0
}

test "a link isn't opened if there's no room to keep its figure" {
  tab = open_blank_tab()
  tab.set_storage_full(true)
  tab.visit(house_link)
  expect tab.count(css(".toast", showing: "no room to keep its figure")) == 1
  expect titles(tab).size == 9
}

test "a frozen tab that opens a link loses nothing that it missed" {
  tab = open_tab("/")
  other = open_tab("/#figure={bars_design.code()}", browser: "other")
  press_all(other, "n e left up")
  for key in other.stored_keys(:local) {
    tab.store(:local, key, other.stored(:local, key), is_heard: false)
  }

  tab.visit(house_link)
  expect titles(tab)[9..] == ["Bars", "House"]
  choose(tab, "Apprentice", bars_design.code())
  expect pushes(tab) == "6 of 7 pushes left"
}

data LockedClipboard {}

LockedClipboard is Copier {
  fn copy_text(self, _text: Str) -> Copier.copy_text { :refused }
}

test "the address is shown if the browser won't copy it" with Copier = LockedClipboard {} {
  tab = open_house()
  pick_from_card(tab, "House", "Copy link")
  expect tab.value(css(".uncopied textarea")).ends_with(house_link)
    and tab.count(css(".toast")) == 0
  tab.click("Done")
  expect tab.count(css(".uncopied")) == 0 and tab.is_visible("Choose a figure")
}
