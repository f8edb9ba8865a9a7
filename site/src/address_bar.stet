// Keeps the page's address and the letters on the desk in step, whichever of them changes.
import router

import ./game
import ./links

// Whether the first screen is showing in place of a link that leads nowhere.
pub var is_link_broken = false

// The address can also change without a reload, as when Back returns from a fragment.
task follow_address {
  restart on router.url

  match links.read(router.query("round"), router.query("deal")) {
    :first_screen => if game.link is not none { game.leave() }
    :puzzle(wanted) => if game.link == some(wanted) {
      write_address()
    } else {
      game.open(wanted.round, wanted.deal)
    }
    :nowhere => {
      game.leave()
      @is_link_broken = true
    }
  }
}

// An address that names no round is left as it came, until the player leaves the first screen.
task follow_desk {
  run while game.screens_shown > 0
  restart on game.screens_shown

  if game.play is not :off_duty { @is_link_broken = false }
  write_address()
}

// The path stays as it is, since a host of plain files may know the page as /index.html.
fn write_address() {
  if game.link is some(shown) {
    router.replace("?round={shown.round.number()}&deal={shown.deal}")
  } else {
    // An empty query would do, but for the "?" that it leaves in the address bar.
    path = router.url.cut('#').0.cut('?').0
    router.replace(Href.on_this_site(path) else "?")
  }
}
