// Opens the lot that a link holds.
import router
import widgets/toasts
import ./building/written
import ./session

// A link that's pasted into an open tab changes only the fragment, and doesn't load the page again.
task receive {
  restart on router.fragment()

  fragment = router.fragment()
  if fragment.is_empty() { return }

  // A reload mustn't open it again.
  router.replace(Href.on_this_site(router.url.cut('#').0) else "/")
  match written.from_fragment(fragment) {
    some(lot) => session.add_and_open(lot)
    none => toasts.show("That link isn't a lot we can land.", kind: :error, duration: 15s)
  }
}
