// The two lines by the bench or the cutting board, which say how things stand and what to do next.
import ./cut { max_tiles }
import ./figures { Part }
import ./fit { Fit }
import ./game { Game }
import ./hints { Hint }
import ./sketch { Sketch }
import ./tile { Tile }

pub data Remark { headline: Text, detail: Text }

pub fn remark(game: Game, fits: [Fit], selected: Int?, held: Int?) -> Remark {
  if game.is_solved() { return praise(game) }
  index = selected else return overview(game, fits)
  if held is some(edge) { return on_leaning(game, index, edge) }

  how_to_change = "Tap a pin to hold that edge still, or tap the tile to turn it."
  match fits[index] {
    :loose => Remark {
      headline: describe(game.puzzle.recipe.figure.parts()[index]),
      detail: how_to_change,
    }
    :sticks_out => Remark { headline: "This tile sticks out of the figure", detail: how_to_change }
    :overlaps => Remark { headline: "This tile overlaps another", detail: how_to_change }
    :fits => Remark { headline: "That fits. {tally(fits)}", detail: "Pick up another tile." }
  }
}

pub fn on_hint(hint: Hint, shows_how: Bool, held: Int?) -> Remark {
  Remark {
    headline: "This tile belongs in the blue patch",
    detail: match hint.advice {
      _ if not shows_how => "Ask for another hint to see how."
      :unlean => "Its last push is one that you can’t spare, so unlean it."
      // While an edge is held, a drag would lean the tile and spend a push.
      :slide_aside(_) if held is not none =>
        "Tap the gold pin to let go, and drag the tile along the arrow."
      :slide if held is not none => "Tap the gold pin to let go, and drag the tile there."
      :slide_aside(_) => "It needs room to lean, so drag it along the arrow."
      :turn_aside(_) => "It needs room to lean, so turn it right."
      :lean(push) if held == push.edge =>
        "Drag along the gold edge until the tile meets the dashes."
      :lean(_) => "Tap the blue pin, and lean the tile to meet the dashes."
      :turn(turn) => "Turn it {turn.name}."
      :slide => "It has the right shape, so drag it there."
    },
  }
}

pub fn on_replay(game: Game) -> Remark {
  Remark {
    headline: if game.is_solved() {
      "Solved in {pushes_made(game)}"
    } else {
      "Here’s the scramble, played backward"
    },
    detail: "Your own tiles are just as you left them.",
  }
}

// `leanable` says which of the sketch's tiles would be dealt leaned.
pub fn on_cutting(sketch: Sketch, leanable: [Bool], is_removing: Bool) -> Remark {
  if is_removing {
    return Remark {
      headline: "Tap a tile to remove it",
      detail: "Or pick one with N, and press Delete. Undo puts it back.",
    }
  }

  if not sketch.corners.is_empty() {
    return Remark {
      headline: "{sketch.corners.size.with_noun("corner", "corners")} so far",
      detail: match sketch.corners.size {
        1 | 2 => "Tap the next corner."
        3 => "Tap the first again to finish, or add a fourth."
        else => "Tap the first again to finish."
      },
    }
  }

  if leanable.size >= 2 and not leanable.has(true) {
    return Remark {
      headline: "This figure can’t be kept yet",
      detail: "No push gives any of its tiles a new shape within 9 by 6. Add a smaller tile.",
    }
  }

  Remark {
    headline: if leanable.is_empty() {
      "Cut a figure"
    } else {
      "{leanable.size} of {max_tiles} tiles"
    },
    detail: if leanable.has(false) {
      "A tile with a round arrow is only turned and slid, and won’t be dealt leaned."
    } else {
      "Pick a clay, tap a tile’s three or four corners in order, and tap the first again."
    },
  }
}

fn pushes_made(game: Game) -> Text { game.pushes_used().with_noun("push", "pushes") }

fn praise(game: Game) -> Remark {
  figure = game.puzzle.recipe.figure
  made = if figure.noun() is some(noun) { "the {noun}" } else { figure.title() }
  Remark {
    headline: "You made {made} in {pushes_made(game)}",
    detail: "The stripes show how each tile was leaned.",
  }
}

fn overview(game: Game, fits: [Fit]) -> Remark {
  if fits.has(:fits) {
    return Remark { headline: tally(fits), detail: "Fill the figure, with no gap and no overlap." }
  }

  (recipe, allowance) = (game.puzzle.recipe, game.puzzle.allowance)
  goal = recipe.figure.noun() else "figure"
  Remark {
    headline: if recipe.score is none {
      "Lean the tiles until they fill the {goal}"
    } else {
      "Match your score"
    },
    detail: if recipe.score is some(score) and score < allowance {
      "You won in {score.with_noun("push", "pushes")}, but this scramble takes {allowance} to reverse, so you have {allowance}."
    } else if recipe.level.shows_seams {
      "Tap a tile to begin. The numbers are areas, which a lean never changes."
    } else {
      "Tap a tile to begin. However it leans, its area stays the same."
    },
  }
}

fn on_leaning(game: Game, index: Int, edge: Int) -> Remark {
  if game.pieces[index].tile.is_stiff_on(edge) {
    return Remark {
      headline: "The tile can’t lean on this edge",
      detail: "It would stretch too far, so try another pin.",
    }
  }

  if not game.can_lean(index, edge) {
    return Remark {
      headline: "You have no pushes left",
      detail: "Unlean a tile to get its push back.",
    }
  }

  is_free = game.pieces[index].pushes.last()?.edge == edge
  Remark {
    headline: "Drag along the gold edge to lean the tile",
    detail: if is_free {
      "It’s the same edge as last time, so this is free."
    } else {
      "It costs one push, however far you go."
    },
  }
}

fn tally(fits: [Fit]) -> Text {
  count = fits.count(fit => fit == :fits)
  "{count} of {fits.size} tiles {if count == 1 { "is" } else { "are" }} in"
}

pub fn describe(part: Part) -> Text {
  Part { clay, tile } = part
  "{clay.label} {if tile.corners.size == 3 { "triangle" } else { "tile" }}, area {area(tile)}"
}

// In grid squares, such as "4½".
pub fn area(tile: Tile) -> Text {
  if tile.half_squares() == 1 { return "½" }
  "{tile.half_squares() / 2}{if tile.half_squares() % 2 == 1 { "½" } else { "" }}"
}
