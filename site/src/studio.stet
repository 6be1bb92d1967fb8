// The game that's on the bench, its history, and the notebook that it's saved in.
import json { Json }
import storage
import extra/undo
import ./cabinet
import ./design { Design }
import ./figures { Figure }
import ./fit
import ./game { Game }
import ./hand
import ./notebook { Notebook, Work }
import ./puzzle { Level, Puzzle, Recipe }
import ./screen
import ./settled { Settled }
import ./tile { Move }

live saved = storage.slot("lean-the-clay", Notebook {}, on.outside_change: catch_up())
live other_tabs = storage.watch(cabinet.prefix, on.outside_change: catch_up())

// The puzzle that was opened or played last. It's apart from the notebooks, so that only a move
// writes to those. If it has no id, the nine's notebook says which puzzle that was.
data Bookmark is Json { id: Text? = none, level: Level = :apprentice }

live bookmark = storage.slot("lean-the-clay-bookmark", Bookmark {})

pub live gallery = figures.nine + cabinet.kept

// Each of these keeps its work as the player left it, so turning the screen loses nothing.
var latest = Settled.resumed(last_work(), screen.bench)
var history = undo.History<Settled>.new(max_steps: 200)

live settled = @latest.laid_on(screen.bench)
pub live game = @settled.game
pub live recipe = @game.puzzle.recipe
pub live is_solved = @game.is_solved()
pub live fits = fit.fits_of(@game.tiles(), @game.puzzle.homes())
pub live can_undo = @history.can_undo()
pub live can_redo = @history.can_redo()

pub fn notes_on(figure: Figure) -> Notebook {
  if figure is :kept(design) { cabinet.notes_on(design) } else { @saved.value }
}

fn work_on(figure: Figure, level: Level) -> Work { notes_on(figure).work_on(figure, level) }

// The ram's head stands in for a figure that has been deleted.
fn last_work() -> Work {
  id = @bookmark.value.id else return work_on(@saved.value.figure, @saved.value.level)
  work_on(@gallery.first_where(figure => figure.id() == id) else :ram, @bookmark.value.level)
}

// Returns false if the move was refused, or came to nothing.
pub fn play(index: Int, move: Move) -> ignorable Bool { advance_to(@settled.played(index, move)) }

pub fn unlean(index: Int) { advance_to(@settled.unleaned(index)) }

// These three can be undone, so none has to ask first.
pub fn start_over() { advance_to(Settled(Game(@game.puzzle))) }

pub fn scramble_again() { deal_again(none) }

pub fn match_score() { deal_again(@game.pushes_used()) }

fn deal_again(score: Int?) {
  seed = u32(Random.below(1 << 32))
  advance_to(Settled(Game(Puzzle.deal(Recipe { ..@recipe, seed, score }, screen.bench))))
}

pub fn undo_move() {
  if @history.undo(edit @latest) { save() }
}

pub fn redo_move() {
  if @history.redo(edit @latest) { save() }
}

pub fn open(figure: Figure, level: Level) {
  if (figure, level) == (@recipe.figure, @recipe.level) { return }
  load(work_on(figure, level))
  mark_place()

  // A tab that was frozen may have missed another's work on this puzzle.
  @saved.read_again()
  catch_up()
}

// Adds a figure to the gallery unless it's there, and opens it. Returns false if there's no room.
pub fn keep(design: Design) -> Bool {
  is_kept = cabinet.add(design)
  catch_up()
  if is_kept { hand.turn_to(:kept(design), @recipe.level) }
  is_kept
}

pub fn delete(design: Design) {
  cabinet.remove(design)
  catch_up()
}

fn advance_to(take next: Settled) -> ignorable Bool {
  if next.game == @game { return false }
  @history.record(replace(edit @latest, next))
  save()
  true
}

fn load(work: Work) {
  @latest = Settled.resumed(work, screen.bench)
  @history.clear()
}

fn mark_place() {
  @bookmark.set(Bookmark { id: @recipe.figure.id(), level: @recipe.level })
}

// A tab that was frozen may have missed another's work. Then this isn't saved, and the tab catches
// up.
fn save() {
  seen = work_on(@recipe.figure, @recipe.level)
  (work, is_finished) = (copy @latest.work, @is_solved)
  mark_place()
  if work.recipe.figure is :kept(design) {
    if not cabinet.save(design, work, seen, is_finished) { catch_up() }
  } else {
    @saved.change(notebook => notebook.keep(work, seen, is_finished))
  }
}

// Another tab may have worked on this same puzzle, and the next move here mustn't erase that. Or it
// may have deleted the figure.
fn catch_up() {
  cabinet.read_again()
  if not @gallery.has(@recipe.figure) {
    hand.put_down()
    return load(work_on(:ram, @recipe.level))
  }

  work = work_on(@recipe.figure, @recipe.level)
  if work != @latest.work { load(work) }
}
