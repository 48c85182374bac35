// Links that hold a whole piece.
import browser
import router
import widgets/toasts
import ./rules/notation
import ./studio

pub action copy_link() {
  skip if running

  link = "{window.location.origin}{window.location.pathname}#{notation.write(studio.piece)}"
  if await Clipboard.write(link) {
    toasts.show("A link to this piece has been copied.", kind: :success)
  } else {
    toasts.show("This browser wouldn't copy the link, so here it is: {link}", duration: 0s)
  }
}

task open_link {
  restart on router.fragment()

  text = router.fragment()
  if text.is_empty() { return }
  if notation.parse(text) is some(piece) {
    studio.open(piece, :link)
  } else {
    toasts.show("That link is damaged, so it wasn't opened.", kind: :error)
  }

  // If the link stayed in the address, a reload would open it again over any changes.
  router.replace("/")
}
