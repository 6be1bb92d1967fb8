// A kept figure travels in the fragment of an address, which no server sees.
import browser
import router
import widgets/toasts
import ./collection
import ./design { Design }

const marker = "figure="

pub fn address_of(design: Design) -> Text { "{window.origin}{own_path()}#{marker}{design.code()}" }

// The clipboard is behind a port of the page's own, so that a test can have it refuse.
pub port Copier {
  copy_text(text: Str) within forever -> copied | refused
}

pub data BrowserCopier {}

pub BrowserCopier is Copier {
  fn copy_text(self, text: Str) -> Copier.copy_text {
    if await Clipboard.write(text) { :copied } else { :refused }
  }
}

fn own_path() -> Text { Window.address().cut('#').0 }

// Opens the figure in the page's address, and returns false if it has none that can be opened. The
// page has no other use for a fragment, so one that makes no sense is a damaged link.
pub fn open_from_address() -> Bool {
  fragment = router.fragment()
  if fragment.is_empty() { return false }

  // Taking it out of the address stops a reload from opening it again.
  router.replace(Href.on_this_site(own_path()) else "./")
  design = design_in(fragment) else return refuse("It’s damaged, or its figure breaks the rules.")
  collection.keep(design) or refuse("This browser has no room to keep its figure.")
}

fn design_in(fragment: Str) -> Design? { Design.from_code(try fragment.strip_prefix(marker)) }

fn refuse(why: Str) -> Bool {
  toasts.show("That link couldn’t be opened. {why}", kind: :error, duration: 0s)
  false
}
