// The puzzle that was opened or played last. It's apart from the notebooks, so that only a move
// writes to those.
import json { Json }
import storage
import ./archive
import ./figures { Figure }
import ./notebook { Notebook }
import ./puzzle { Level }

data Bookmark is Json { id: Text? = none, level: Level = :apprentice }

live saved = storage.slot("lean-the-clay-bookmark", Bookmark {})

pub fn mark(figure: Figure, level: Level) { @saved.set(Bookmark { id: figure.id(), level }) }

// With no bookmark, it's the puzzle that the nine's notebook names. The ram's head stands in for a
// figure that has been deleted.
pub fn last_puzzle(nine: Notebook) -> (Figure, Level) {
  id = @saved.value.id else return (nine.figure, nine.level)
  (archive.gallery.first_where(figure => figure.id() == id) else :ram, @saved.value.level)
}
