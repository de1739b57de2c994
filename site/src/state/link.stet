// A link to one carton, so that a friend can try the very same puzzle.
import browser
import router
import widgets/toasts
import ../rules/levels { LevelNumber }
import ../rules/round { Order }

// The carton that the address asks for, if it names one properly.
pub fn requested() -> Order? {
  number = try LevelNumber.of(try (try router.query("lunch")).to_int())
  Order { number, seed: try (try router.query("carton")).to_int() }
}

// Without this, a reload would bring the shared carton back after the player had moved on.
pub fn forget() {
  if router.query("lunch") is not none { router.replace("?") }
}

pub action share(order: Order) {
  skip if running

  page = "{window.location.origin}{window.location.pathname}"
  address = "{page}?lunch={order.number}&carton={order.seed}"
  if await Clipboard.write(address) {
    toasts.show("Copied a link to this carton.", kind: :success)
  } else {
    toasts.show("This browser wouldn't copy the link, which is {address}", duration: 0s)
  }
}
