// The game that's on the bench, and its history.
import extra/undo
import ./fit
import ./game { Game }
import ./puzzle { Puzzle, Recipe }
import ./tile { Move }

pub var game = Game(Puzzle.deal(Recipe { figure: :ram, level: :apprentice, seed: 2 }, :wide))
var history = undo.History<Game>.new(max_steps: 200)

pub live is_solved = @game.is_solved()
pub live fits = fit.fits_of(@game.tiles(), @game.puzzle.homes())
pub live can_undo = @history.can_undo()
pub live can_redo = @history.can_redo()

// Returns false if the move was refused, or came to nothing.
pub fn play(index: Int, move: Move) -> ignorable Bool {
  var next = @game
  next.play(index, move)
  next.keep_on_bench(index)
  advance_to(next)
}

pub fn unlean(index: Int) {
  var next = @game
  next.unlean(index)
  next.keep_on_bench(index)
  advance_to(next)
}

pub fn undo_move() { @history.undo(edit @game) }
pub fn redo_move() { @history.redo(edit @game) }

fn advance_to(take next: Game) -> ignorable Bool {
  if next == @game { return false }
  @history.record(replace(edit @game, next))
  true
}
