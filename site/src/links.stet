// Makes the link to a lot, and opens the lot that a link holds.
import browser
import router
import widgets/toasts
import ./building/homemade { Homemade }
import ./building/written { Written }
import ./session

pub fn address_of(lot: Homemade) -> Text {
  "{window.origin}{window.location.pathname}#{Written.of(lot).fragment()}"
}

// A page test's clipboard never refuses, so a test refuses through this port.
pub port CopyPermit {
  may_copy() -> Bool
}

pub data LeftToBrowser {}

pub LeftToBrowser is CopyPermit {
  fn may_copy(self) -> Bool { true }
}

pub fn to_clipboard(link: Str) -> Bool {
  if CopyPermit.may_copy() { await Clipboard.write(link) } else { false }
}

pub fn receive(fragment: Str) {
  // A reload mustn't open it again.
  router.replace(Href.on_this_site(router.url.cut('#').0) else "/")
  match written.from_fragment(fragment) {
    some(lot) => session.add_and_open(lot)
    none => toasts.show("That link isn't a lot we can land.", kind: :error, duration: 15s)
  }
}
