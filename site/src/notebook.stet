// What the browser remembers. A game is kept as its recipe and its moves, and is played again to
// bring it back, so nothing that's saved can get round the rules.
import json { Json }
import ./bench { Bench }
import ./figures { Figure }
import ./game { Game, Piece }
import ./grid { Point }
import ./puzzle { Level, Puzzle, Recipe }
import ./tile { Push }

// Everyone's first scramble of each figure is the same. This one lays the ram's tiles out well.
const first_seed: u32 = 2

// `corner` is where the tile's first corner lies.
pub data Placement is Json { pushes: List<Push>, turns: Int where 0 <= it < 4, corner: Point }

pub data Work is Json { recipe: Recipe, placements: List<Placement> = [] }

pub fn Work.of(game: Game) -> Work {
  Work { recipe: game.puzzle.recipe, placements: game.pieces.map(placement_of) }
}

fn placement_of(piece: Piece) -> Placement {
  Placement { pushes: piece.pushes, turns: piece.turns, corner: piece.tile.corners[0] }
}

// The bench may not be the one that the work was saved on. A tile whose place is off this one goes
// back to its shelf, and keeps its shape.
pub fn Work.resume(self, bench: Bench) -> Game {
  claim result.puzzle.bench == bench and result.is_on_bench()

  var game = Game(Puzzle.deal(@recipe, bench))
  for index, placement in @placements.first_items(game.pieces.size) {
    put_back(edit game, index, placement)
  }

  game
}

fn put_back(edit game: Game, index: Int, placement: Placement) {
  require 0 <= index < game.pieces.size
  claim identical(game.puzzle, old game.puzzle) and game.puzzle.bench.holds(game.pieces[index].tile)
  claim every i, piece in old game.pieces { i == index or identical(game.pieces[i], piece) }

  for push in placement.pushes { game.play(index, :lean(push)) }
  for _ in 0..placement.turns { game.play(index, :turn(:right)) }
  bench = game.puzzle.bench
  if bench.bounds().has(placement.corner) {
    tile = copy game.pieces[index].tile
    way = placement.corner.minus(tile.corners[0])
    if bench.way_back_on(tile.slid(way)) == Point {} { game.play(index, :slide(way)) }
  }

  game.keep_on_bench(index)
}

// Each list has at most one work for each figure at each level.
pub data Notebook is Json {
  figure: Figure = :ram,
  level: Level = :apprentice,
  latest: List<Work> = [],
  finished: List<Work> = [],
}

pub fn Notebook.work_on(self, figure: Figure, level: Level) -> Work {
  @latest.first_where(work => work.is_for(figure, level))
    else Work { recipe: Recipe { figure, level, seed: first_seed } }
}

pub fn Notebook.has_finished(self, figure: Figure, level: Level) -> Bool {
  @finished.any(work => work.is_for(figure, level))
}

// The finished work at the highest level.
pub fn Notebook.best(self, figure: Figure) -> Work? {
  @finished.filter(work => work.recipe.figure == figure).max_by(work => Int(work.recipe.level))
}

// A finished picture stays in the gallery, even if the figure is then started again.
pub fn Notebook.keep(edit self, work: Work, is_solved: Bool) {
  (@figure, @level) = (work.recipe.figure, work.recipe.level)
  put(edit @latest, work)
  if is_solved { put(edit @finished, work) }
}

fn put(edit works: List<Work>, work: Work) {
  works.retain(other => not other.is_for(work.recipe.figure, work.recipe.level))
  works.push(work)
}

fn Work.is_for(self, figure: Figure, level: Level) -> Bool {
  @recipe.figure == figure and @recipe.level == level
}
