// A link to one carton, so that a friend can try the very same puzzle.
import browser
import router
import widgets/toasts
import ../rules/dealer { Edition }
import ../rules/levels { LevelNumber }
import ../rules/round { Order }

// Each edition has its own name for the seed, so a link can't lose its edition and still work.
table seed_name(edition: Edition) -> Str {
  :first  => "carton"
  :second => "deal"
}

// The carton that the address asks for, if it names one properly.
pub fn requested() -> Order? {
  number = try LevelNumber.of(try (try router.query("lunch")).to_int())
  edition = try Edition.all.first_where(it => router.query(seed_name(it)) is not none)
  Order { edition, number, seed: try (try router.query(seed_name(edition))).to_int() }
}

// The player has moved on, so neither a notice nor a reload should give the old carton.
pub fn forget() {
  share.stop()
  if router.query("lunch") is not none { router.replace("?") }
}

// A notice with a button goes when its action is stopped or restarted, so there's one at most.
pub action share(order: Order) {
  restart if running

  page = "{window.location.origin}{window.location.pathname}"
  address = "{page}?lunch={order.number}&{seed_name(order.edition)}={order.seed}"
  while not await Clipboard.write(address) {
    notice = "This browser wouldn't copy the link, which is {address}"
    if not await toasts.show_with_button(notice, "Copy again", duration: 0s) { return }
  }

  toasts.show("Copied a link to this carton.", kind: :success)
}
