// "Flatten it!" takes the focus from whatever asked for a carton. So for half a second, Enter or
// Space may be a repeat of that press, and mustn't flatten a carton that hasn't been seen.

pub action start_guarding() {
  restart if running

  await sleep(500ms)
}

pub fn is_repeat(key: KeyEvent) -> Bool { start_guarding.running and key.key is "Enter" | " " }
