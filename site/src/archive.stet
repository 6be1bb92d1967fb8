// Every figure's notebook. The nine share one, and each kept figure has its own in the cabinet, but
// no other file has to know which is which.
import storage
import ./cabinet
import ./figures { Figure }
import ./notebook { Notebook, Work }
import ./puzzle { Level }

pub live gallery = figures.nine + cabinet.kept

// `on.outside_change` runs once another tab's work has been read in.
pub helper notebooks(on.outside_change) {
  live nine = storage.slot("lean-the-clay", Notebook {}, on.outside_change: take_in())
  live folders = storage.watch(cabinet.prefix, on.outside_change: take_in())

  fn take_in() {
    cabinet.read_again()
    on.outside_change()
  }

  pub live of_the_nine = @nine.value

  pub fn notes_on(figure: Figure) -> Notebook {
    if figure is :kept(design) { cabinet.notes_on(design) } else { @nine.value }
  }

  pub fn work_on(figure: Figure, level: Level) -> Work { notes_on(figure).work_on(figure, level) }

  // Returns false, and doesn't keep the work, if the figure has been deleted or this tab has missed
  // newer work on the puzzle, as a frozen one may.
  pub fn save(work: Work, is_solved: Bool) -> Bool {
    seen = work_on(work.recipe.figure, work.recipe.level)
    if work.recipe.figure is :kept(design) { return cabinet.save(design, work, seen, is_solved) }
    @nine.change(notebook => notebook.keep(work, seen, is_solved))
  }

  pub fn read_again() {
    @nine.read_again()
    cabinet.read_again()
  }
}
