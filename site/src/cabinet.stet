// The kept figures. Each has a folder for its work and pictures, under a key of its own in the
// browser's storage. So saving one can't erase another, even if two tabs save at the same moment,
// and a tab that's running an older version of the page leaves them all alone.
import json { Json }
import widgets/toasts
import ./design { Design }
import ./figures { Figure }
import ./notebook { Notebook, Work }

pub const prefix = "lean-the-clay/"

// The gallery is in order of `rank`.
data Folder { design: Design, rank: Int, notes: Notebook = Notebook {} }
Folder is Json { is_saved = true }

// `text` is what the browser was last seen to hold. If it's full, `folder` may be newer.
data Drawer { text: Text, folder: Folder }

var drawers = read_drawers(Map())
var is_full = false

pub live kept = @drawers
  .map((key, drawer) => (drawer.folder.rank, key, Figure.kept(drawer.folder.design)))
  .sorted_by(it => (it.0, it.1))
  .map(it => it.2)

fn key_of(design: Design) -> Text { prefix + design.code() }

pub fn notes_on(design: Design) -> Notebook {
  @drawers.get(key_of(design))?.folder.notes else Notebook {}
}

// This and the functions below take in what other tabs have saved, so the studio has to catch up
// after each.
pub fn read_again() { @drawers = read_drawers(@drawers) }

// Reading a design checks all of its tiles, so only the folders that have changed are read.
fn read_drawers(take known: Map<Text, Drawer>) -> Map<Text, Drawer> {
  known.retain((key, drawer) => Storage.get(:local, key) == drawer.text)
  for key in Storage.keys(:local) {
    if not key.starts_with(prefix) or known.has(key) { continue }
    text = Storage.get(:local, key) else continue
    folder = json.try_decode<Folder>(text) else continue
    if key == key_of(folder.design) { known[key] = Drawer { text, folder } }
  }

  known
}

// A figure that's already here is left as it is. Returns false if the browser has no room for it.
pub fn add(design: Design) -> Bool {
  claim before Storage.set(_, key, _) { key == key_of(design) }

  read_again()
  if @drawers.has(key_of(design)) { return true }
  rank = (@drawers.map((_, drawer) => drawer.folder.rank).max() else 0) + 1
  write(key_of(design), Folder { design, rank })
}

// Returns false, and saves nothing, if the figure has been deleted or has newer work than `seen`.
pub fn save(design: Design, work: Work, seen: Work, is_solved: Bool) -> Bool {
  claim before Storage.set(_, key, _) { key == key_of(design) }

  read_again()
  edit drawer = @drawers.get(key_of(design)) else return false
  if not drawer.folder.notes.keep(work, seen, is_solved) { return false }
  was_full = @is_full
  @is_full = not write(key_of(design), copy drawer.folder)
  if @is_full and not was_full {
    toasts.show("This browser has no room to save your work.", kind: :error)
  }

  true
}

pub fn remove(design: Design) {
  claim before Storage.set(_, key, _) { key == key_of(design) }

  _ = Storage.set(:local, key_of(design), none)
  read_again()
}

fn write(key: Str, take folder: Folder) -> Bool {
  text = json.encode(folder)
  if not Storage.set(:local, key, text) { return false }
  @drawers[key] = Drawer { text, folder }
  true
}
