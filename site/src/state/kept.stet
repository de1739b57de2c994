// The kept carton, and how pages share its round.
//
// The browser keeps one round, that of the last fresh deal. Each page plays its own copy, and every
// page whose copy is of the kept carton is playing that one round. So a page catches up with what's
// kept before each move and saves after it. It also catches up when it hears that another has
// saved. Catching up only ever adds moves, so it does no harm to do it late or twice.
//
// The round isn't in a slot, since a slot can't be emptied, and one that fails to save leaves its
// old value to come back.
import json
import ../rules/dealer { latest }
import ../rules/levels { LevelNumber }
import ../rules/round { Order, Round }

pub const storage_key = "lunch-carton"

const seed_limit = 1_000_000

// Where the carton in the road came from.
pub type Origin = linked | dealt | brought_back

// This page's copy of the round that it's playing.
pub type LocalRound { pub readonly origin: Origin, pub readonly round: Round }

// The round that a page opens on: a link's, or else the kept one, or else a fresh deal.
pub fn opening_round(link: Order?, next_lunch: LevelNumber) -> LocalRound {
  if link is some(order) { return LocalRound { origin: :linked, round: Round(order) } }
  if unfinished() is some(round) { return LocalRound { origin: :brought_back, round } }
  fresh_round(next_lunch)
}

pub fn fresh_round(number: LevelNumber) -> LocalRound {
  round = Round(Order { edition: latest, number, seed: Random.below(seed_limit) })
  LocalRound { origin: :dealt, round }
}

// Call this as the carton is shown. A fresh one is kept from now on, and one that has come back is
// being looked at again. That one has only just been read, so there's no news of it.
pub fn LocalRound.begin(edit self) {
  match @origin {
    :linked => {}
    :dealt => write(@round)
    :brought_back => _ = @make_move(round => round.look_again())
  }
}

// What catching up has found. It's only news that the carton was flattened if it was whole here.
pub data News { was_flattened_elsewhere: Bool }

// Takes on the moves that other pages have made.
pub fn LocalRound.catch_up(edit self) -> News {
  was_whole = not @round.is_flattened
  if @as_kept() is some(kept) { @round.catch_up(kept) }
  News { was_flattened_elsewhere: was_whole and @round.is_flattened }
}

// Makes a move, and saves it for the other pages. A page that was asleep hasn't heard of their
// moves, so this catches up first, and returns the news from that.
pub fn LocalRound.make_move(edit self, move: fn(edit Round)) -> News {
  news = @catch_up()
  move(edit @round)
  if @as_kept() is some(kept) and kept != @round { write(@round) }
  news
}

// What's saved of this round. It's none for a link, and once a later deal is kept, and then this
// page plays alone.
fn LocalRound.as_kept(self) -> Round? {
  if @origin == :linked { return none }
  kept = try read()
  if kept.order == @round.order { kept } else { none }
}

// This is none if no round is kept, or if it can't be read.
fn read() -> Round? { json.try_decode<Round>(try Storage.get(:local, storage_key)) }

// The round to bring back when the page opens.
fn unfinished() -> Round? {
  claim if result is some(round) { not round.attempt.is_solved }

  round = try read()
  if round.attempt.is_solved { none } else { round }
}

// Puts this round in place of the one that was kept. If it won't fit, none is kept.
fn write(round: Round) {
  // The stars are under another key, so they're never written over or removed.
  claim before Storage.set(_, key, _) { key == "lunch-carton" }

  // What's saved reads back as this very round.
  claim before Storage.set(_, _, text) {
    if text is some(saved) { json.spells(saved, round) }
  }

  // Other pages may still show this round, even once it's solved, so only a failed save forgets it.
  claim before Storage.set(_, _, text) { text is not none or Storage.set returned false }

  if not Storage.set(:local, storage_key, json.encode(round)) {
    _ = Storage.set(:local, storage_key, none)
  }
}
