// What the browser remembers. A game is kept as its recipe and its moves, and is played again to
// bring it back, so nothing that's saved can get round the rules.
import json { Json }
import ./bench { Bench }
import ./figures { Figure }
import ./game { Game, Piece, can_be_pushed, spent }
import ./grid { Point }
import ./puzzle { Level, Puzzle, Recipe }
import ./tile { Push, Tile }

part proofs/notebook

// Everyone's first scramble of each figure is the same. This one lays the ram's tiles out well.
const first_seed: u32 = 2

// `corner` is where the tile's first corner lies.
pub data Placement is Json { pushes: List<Push>, turns: Int where 0 <= it < 4, corner: Point }

pub data Work is Json { recipe: Recipe, placements: List<Placement> = [] }

pub fn Work.of(game: Game) -> Work {
  Work { recipe: game.puzzle.recipe, placements: game.pieces.map(placement_of) }
}

fn placement_of(piece: Piece) -> Placement {
  Placement { pushes: piece.pushes, turns: piece.turns, corner: piece.tile.corners[0] }
}

// The bench may not be the one that the work was saved on. A tile whose place is off this one goes
// back to its shelf, and keeps its shape.
pub fn Work.resume(self, bench: Bench) -> Game {
  claim identical(result.puzzle, Puzzle.deal(@recipe, bench)) and result.is_on_bench()
  claim if could_be_played(@placements, result.puzzle) {
    every i, placement in @placements { is_restored(result.pieces[i], placement, bench) }
  }

  var game = Game(Puzzle.deal(@recipe, bench))
  spec puzzle = game.puzzle
  for index, placement in @placements.first_items(game.pieces.size) {
    invariant identical(game.puzzle, puzzle) and game.is_on_bench()
    invariant every i in index..game.pieces.size {
      game.pieces[i] == Piece { tile: puzzle.scrambles[i].tile }
    }

    invariant if could_be_played(@placements, puzzle) {
      spent(game.pieces) == pushes_in(@placements[..index])
        and every i in 0..index { is_restored(game.pieces[i], @placements[i], bench) }
    }

    put_back(edit game, index, placement)
  }

  game
}

// A game that's saved and resumed on its own bench has every corner, push and turn as it was.
pub proof fn saved_game_comes_back(saved: Game) {
  spec (recipe, bench) = (saved.puzzle.recipe, saved.puzzle.bench)

  require saved.is_on_bench()

  claim if Puzzle.deal(recipe, bench) returns dealt
      and identical(dealt, saved.puzzle)
      and Work.of(saved) returns work
      and work.resume(bench) returns back {
    back == saved
  }

  // Each piece comes back with its pushes, its turns and its first corner.
  prove if Work.of(saved) returns work
      and work.resume(bench) returns back
      and identical(back.puzzle, saved.puzzle) {
    back.pieces == saved.pieces
  } by {
    restored_pieces_are_same(saved, Work.of(saved).placements, Work.of(saved).resume(bench))
  }
}

spec fn pushes_in(placements: [Placement]) -> Int { placements.sum(it => it.pushes.size) }

spec fn could_be_played(placements: [Placement], puzzle: Puzzle) -> Bool {
  placements.size == puzzle.scrambles.size
    and pushes_in(placements) <= puzzle.allowance
    and every i, placement in placements {
      can_be_pushed(puzzle.scrambles[i].tile, placement.pushes)
    }
}

// The piece has its pushes and turns, and its place too if there's room for it there.
spec fn is_restored(piece: Piece, placement: Placement, bench: Bench) -> Bool {
  piece.pushes == placement.pushes
    and piece.turns == placement.turns
    and if bench.has_room_at(piece.tile, placement.corner) {
      piece.tile.corners[0] == placement.corner
    }
}

fn put_back(edit game: Game, index: Int, placement: Placement) {
  require 0 <= index < game.pieces.size
  spec dealt = old game.puzzle.scrambles[index].tile
  spec is_playable = can_be_pushed(dealt, placement.pushes)
    and spent(old game.pieces) + placement.pushes.size <= old game.puzzle.allowance
  proved require game.pieces[index].pushes.is_empty() and game.pieces[index].turns == 0
  claim identical(game.puzzle, old game.puzzle) and game.puzzle.bench.holds(game.pieces[index].tile)
  claim every i, piece in old game.pieces { i == index or identical(game.pieces[i], piece) }
  claim if is_playable {
    is_restored(game.pieces[index], placement, game.puzzle.bench)
      and spent(game.pieces) == spent(old game.pieces) + placement.pushes.size
  }

  for done, push in placement.pushes {
    invariant game.pieces[index].turns == 0
    invariant if is_playable {
      game.pieces[index].pushes == placement.pushes[..done]
        and spent(game.pieces) == spent(old game.pieces) + done
    }

    // The tile can take this push, and it doesn't merge with the one before.
    proof if is_playable { next_push_can_be_made(dealt, placement.pushes, done) }
    game.play(index, :lean(push))
  }

  for done in 0..placement.turns {
    invariant game.pieces[index].turns == done
    invariant if is_playable {
      game.pieces[index].pushes == placement.pushes
        and spent(game.pieces) == spent(old game.pieces) + placement.pushes.size
    }

    game.play(index, :turn(:right))
  }

  bench = game.puzzle.bench
  if bench.bounds().has(placement.corner) {
    tile = copy game.pieces[index].tile
    way = placement.corner.minus(tile.corners[0])
    if bench.way_back_on(tile.slid(way)) == Point {} { game.play(index, :slide(way)) }
  }

  game.keep_on_bench(index)
}

// Each list has at most one work for each figure at each level. The nine share a notebook, which
// an older version of the page can still read, and each kept figure has its own.
pub data Notebook is Json {
  // The last puzzle that a move was made in. The bookmark has taken over from these two, but an
  // older version of the page opens by them, and so does this one if there's no bookmark.
  figure: Figure = :ram,
  level: Level = :apprentice,
  latest: List<Work> = [],
  finished: List<Work> = [],
}

pub fn Notebook.work_on(self, figure: Figure, level: Level) -> Work {
  @latest.first_where(work => work.is_for(figure, level))
    else Work { recipe: Recipe { figure, level, seed: first_seed } }
}

pub fn Notebook.has_finished(self, figure: Figure, level: Level) -> Bool {
  @finished.any(work => work.is_for(figure, level))
}

// The finished work at the highest level.
pub fn Notebook.best(self, figure: Figure) -> Work? {
  @finished.filter(work => work.recipe.figure == figure).max_by(work => Int(work.recipe.level))
}

// `seen` is what the caller last knew to be saved for this figure and level. Returns false if
// that's out of date. A finished picture stays in the gallery, even if the figure is then started
// again.
pub fn Notebook.keep(edit self, work: Work, seen: Work, is_solved: Bool) -> ignorable Bool {
  // Only work that the caller has seen is replaced, so never another tab's or another figure's.
  spec figure = work.recipe.figure
  spec level = work.recipe.level
  spec is_current = old @work_on(figure, level) == seen
  claim result == is_current
  claim if is_current { @work_on(figure, level) == work }
  claim every other in old @latest {
    @latest.has(other) or (is_current and other.is_for(figure, level))
  }

  // A picture only ever gives way to a newer one of the same figure and level.
  claim if is_current and is_solved { @finished.has(work) }
  claim every other in old @finished {
    @finished.has(other) or (is_current and is_solved and other.is_for(figure, level))
  }

  (@figure, @level) = (work.recipe.figure, work.recipe.level)
  if @work_on(@figure, @level) != seen { return false }
  put(edit @latest, work)
  if is_solved { put(edit @finished, work) }
  true
}

fn put(edit works: List<Work>, work: Work) {
  works.retain(other => not other.is_for(work.recipe.figure, work.recipe.level))
  works.push(work)
}

fn Work.is_for(self, figure: Figure, level: Level) -> Bool {
  @recipe.figure == figure and @recipe.level == level
}
