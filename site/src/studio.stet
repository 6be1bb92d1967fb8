// The game that's on the bench, and its history for Undo.
import extra/undo
import ./archive
import ./bookmark
import ./figures { Figure }
import ./fit
import ./game { Game }
import ./hand
import ./notebook { Work }
import ./puzzle { Level, Puzzle, Recipe }
import ./screen
import ./settled { Settled }
import ./tile { Move }

pub live notebooks = archive.notebooks(on.outside_change: catch_up())

// Each of these keeps its work as the player left it, so turning the screen loses nothing.
var latest = Settled.resumed(last_work(), screen.bench)
var history = undo.History<Settled>.new(max_steps: 200)

live settled = @latest.laid_on(screen.bench)
pub live game = @settled.game
pub live recipe = @game.puzzle.recipe
pub live is_solved = @game.is_solved()
pub live fits = fit.fits_of(@game.tiles(), @game.puzzle.homes())
pub live can_undo = @history.can_undo()
pub live can_redo = @history.can_redo()

fn last_work() -> Work {
  (figure, level) = bookmark.last_puzzle(@notebooks.of_the_nine)
  @notebooks.work_on(figure, level)
}

// Returns false if the move was refused, or came to nothing.
pub fn play(index: Int, move: Move) -> ignorable Bool { advance_to(@settled.played(index, move)) }

pub fn unlean(index: Int) { advance_to(@settled.unleaned(index)) }

// These three can be undone, so none has to ask first.
pub fn start_over() { advance_to(Settled(Game(@game.puzzle))) }

pub fn scramble_again() { deal_again(none) }

pub fn match_score() { deal_again(@game.pushes_used()) }

fn deal_again(score: Int?) {
  seed = u32(Random.below(1 << 32))
  advance_to(Settled(Game(Puzzle.deal(Recipe { ..@recipe, seed, score }, screen.bench))))
}

pub fn undo_move() {
  if @history.undo(edit @latest) { save() }
}

pub fn redo_move() {
  if @history.redo(edit @latest) { save() }
}

pub fn open(figure: Figure, level: Level) {
  if (figure, level) == (@recipe.figure, @recipe.level) { return }
  load(@notebooks.work_on(figure, level))
  bookmark.mark(figure, level)

  // A tab that was frozen may have missed another's work on this puzzle.
  @notebooks.read_again()
  catch_up()
}

fn advance_to(take next: Settled) -> ignorable Bool {
  if next.game == @game { return false }
  @history.record(replace(edit @latest, next))
  save()
  true
}

fn load(work: Work) {
  @latest = Settled.resumed(work, screen.bench)
  @history.clear()
}

fn save() {
  bookmark.mark(@recipe.figure, @recipe.level)
  if not @notebooks.save(copy @latest.work, @is_solved) { catch_up() }
}

// Another tab may have worked on this same puzzle, and the next move here mustn't erase that. Or it
// may have deleted the figure.
pub fn catch_up() {
  if not archive.gallery.has(@recipe.figure) {
    hand.put_down()
    return load(@notebooks.work_on(:ram, @recipe.level))
  }

  work = @notebooks.work_on(@recipe.figure, @recipe.level)
  if work != @latest.work { load(work) }
}
