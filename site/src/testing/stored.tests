// Reads the browser's storage, and writes to it as another tab would.
import json { Json }
import test_tabs { BrowserTab }
import ../design { Design }
import ../notebook { Notebook }

// The key and the folder are written out here, since what the browser stores mustn't change.
pub fn folder_key(design: Design) -> Text { "lean-the-clay/{design.code()}" }

data StoredFolder is Json { design: Design, rank: Int, notes: Notebook }

// Puts figures at the end of the gallery.
pub fn stock(tab: BrowserTab, designs: [Design], notes: Notebook = Notebook {}) {
  for rank, design in designs {
    tab.store(:local, folder_key(design), json.encode(StoredFolder { design, rank, notes }))
  }
}

pub fn all_stored(tab: BrowserTab) -> List<(Text, Text?)> {
  tab.stored_keys(:local).sorted().map(key => (key, tab.stored(:local, key)))
}
