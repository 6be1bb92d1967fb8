import test_tabs { css }
import ./puzzle { Recipe }
import ./testing/muddles { Deed, after_deeds }
import ./testing/player { drag, open_studio, tap }
import ./testing/readings { detail, headline }
import ./testing/samples { tile_at }
import ./tile { Push }

test "half a square is written as a fraction" {
  expect area(tile_at([(0, 0), (3, 0), (0, 3)])) == "4½"
  expect area(tile_at([(0, 0), (3, 0), (0, 2)])) == "3"
  expect area(tile_at([(0, 0), (1, 0), (0, 1)])) == "½"
}

test "the coach follows a tile from the shelf into the figure" with test_tabs {
  tab = open_studio()
  expect headline(tab) == "Lean the tiles until they fill the ram’s head"
  expect detail(tab) == "Tap a tile to begin. The numbers are areas, which a lean never changes."
  tap(tab, 3)
  expect headline(tab) == "Ochre triangle, area 2"
  tap(tab, 0)
  expect headline(tab) == "Cream tile, area 6"
  drag(tab, 0, -11.0, -9.0)
  expect headline(tab) == "This tile sticks out of the figure"
  tab.press("e")
  expect detail(tab) == "It costs one push, however far you go."
  drag(tab, 0, -2.0, 0.0)
  expect headline(tab) == "That fits. 1 of 10 tiles is in"
  expect tab.count(css(".settled")) == 1 and tab.texts(css(".badge-area")) == ["6"]
  tab.press("e")
  expect detail(tab) == "It’s the same edge as last time, so this is free."
}

test "an overlap in the figure is marked, and counts for neither tile" with test_tabs {
  tab = open_studio()
  drag(tab, 0, -10.0, -7.0)
  expect headline(tab) == "That fits. 1 of 10 tiles is in" and tab.count(css(".overlap")) == 0
  drag(tab, 3, -14.0, 0.0)
  expect headline(tab) == "This tile overlaps another" and tab.count(css(".settled")) == 0
  expect tab.attribute(css(".overlap"), "d") == "M8,4 5,4 5,2 8,2Z"
  expect tab.attribute(css("#over-3 path"), "d") == "M6,4 8,2 8,4Z"
}

test "an apprentice is shown the area of each part" with test_tabs {
  expect open_studio().texts(css(".part-area")).join(" ") == "6 8 10 2 18 6 8 10 2 18"
}

test "an edge that the tile can't lean on is dimmed, and the coach says why" with test_tabs {
  tab = open_studio()

  // One notch along either long side of the ram's face would move a corner by 27 squares.
  tap(tab, 4)
  tab.click(css("#pin-1 .head"))
  expect headline(tab) == "The tile can’t lean on this edge"
  expect tab.count(css(".pin.spent")) == 2 and tab.count(css("#pin-1.spent, #pin-3.spent")) == 2
}

test "the coach invites a drag just when some lean on the held edge would be made" (
  recipe: Recipe,
  deeds: List<(u8, Deed)>,
) {
  set_time_limit(120s)
  game = after_deeds(recipe, deeds)
  for index, piece in game.pieces {
    for edge in 0..piece.tile.corners.size {
      would_lean = List.filled_by(49, i => i - 24).any(notches => {
        var tried = copy game
        notches != 0 and tried.play(index, :lean(Push { edge, notches }))
      })

      expect on_leaning(game, index, edge).headline.starts_with("Drag") == would_lean
    }
  }
}
