// How far a chosen pattern has folded itself up, and how the player has turned it.
import ../scene/model { Spin, no_spin }
import ./motion { animate }

pub var percent = 0.0

// The verdict is kept back until the pattern has closed once.
pub var has_closed = false

// This turns both the pattern and the original, so they stay lined up.
pub var spin: Spin = no_spin

pub action refold() {
  restart if running

  (@percent, @has_closed, @spin) = (0.0, false, no_spin)
  await animate(2800ms, progress => @percent = 100.0 * progress)
  @has_closed = true
}

pub fn fold_by_hand(to: F64) { @percent = to }

pub fn turn(by: Spin) { @spin = by.times(@spin) }

pub fn turn_back() { @spin = no_spin }
