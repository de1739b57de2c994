// A link to one carton, so that a friend can try the very same puzzle.
import browser
import router
import widgets/toasts
import ../rules/dealer { Edition }
import ../rules/levels { LevelNumber }
import ../rules/round { Order }

// Each edition has its own name for the seed, so a link can't lose its edition and still work.
table seed_name(edition: Edition) -> Str {
  :first  => "carton"
  :second => "deal"
}

// The carton that the address asks for, if it names one properly.
pub fn requested() -> Order? {
  number = try LevelNumber.of(try (try router.query("lunch")).to_int())
  edition = try Edition.all.first_where(it => router.query(seed_name(it)) is not none)
  Order { edition, number, seed: try (try router.query(seed_name(edition))).to_int() }
}

// Without this, a reload would bring the shared carton back after the player had moved on.
pub fn forget() {
  if router.query("lunch") is not none { router.replace("?") }
}

pub action share(order: Order) {
  skip if running

  page = "{window.location.origin}{window.location.pathname}"
  address = "{page}?lunch={order.number}&{seed_name(order.edition)}={order.seed}"
  if await Clipboard.write(address) {
    toasts.show("Copied a link to this carton.", kind: :success)
  } else {
    toasts.show("This browser wouldn't copy the link, which is {address}", duration: 0s)
  }
}
