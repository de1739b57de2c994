// The last fresh carton's round, kept in the browser. It isn't in a slot, since a slot can't be
// emptied, and one that fails to save leaves its old value to come back.
import json
import ../rules/round { Round }

pub const storage_key = "lunch-carton"

// This is none if no round is kept, or if it can't be read.
pub fn read() -> Round? { json.try_decode<Round>(try Storage.get(:local, storage_key)) }

// The round to bring back when the page opens.
pub fn unfinished() -> Round? {
  claim if result is some(round) { not round.attempt.is_solved }

  round = try read()
  if round.attempt.is_solved { none } else { round }
}

// Puts this round in place of the one that was kept. If it won't fit, none is kept.
pub fn write(round: Round) {
  // The stars are under another key, so they're never written over or removed.
  claim before Storage.set(_, key, _) { key == "lunch-carton" }

  // What's saved reads back as this very round.
  claim before Storage.set(_, _, text) {
    if text is some(saved) { json.spells(saved, round) }
  }

  // Other pages may still show this round, even once it's solved, so only a failed save forgets it.
  claim before Storage.set(_, _, text) { text is not none or Storage.set returned false }

  if not Storage.set(:local, storage_key, json.encode(round)) {
    _ = Storage.set(:local, storage_key, none)
  }
}
