// One pattern's cardboard, and all that a player has done to it. It knows nothing of the pictures
// or the answer, so it can neither change a verdict nor favor the right pattern.
import ./cutting
import ./net { Net }
import ./pictures { Turn, full_turn }
import ./shapes { position }

// A pattern that's been folded can't be crossed off, and one that's crossed off can't be folded.
pub type Mark = blank | crossed_off | folded

// The lean is how far to turn the net, in radians, for the faces that a join left alone to keep
// their angle. On a wedge that's no whole number of hours.
pub data Cut { net: Net, lean: F64 }

pub data Join { edge: Size, cut: Cut }

pub type Sheet {
  pub readonly dealt: Net,
  pub readonly joins: List<Join> = [],
  pub readonly turn: Turn = 0,
  pub readonly mark: Mark = :blank,
}
  // Each cut that it has had, or can go back to, is a whole net of the solid that was dealt.
  claim @dealt.has_every_face()
  claim every join in @joins {
    join.cut.net.solid == @dealt.solid and join.cut.net.has_every_face()
  }
  claim every method { @dealt == old @dealt }
  claim every method {
    if old @mark == :folded { @mark == :folded }
  }

pub fn Sheet.new(take dealt: Net) -> Sheet {
  claim result.dealt == dealt and result.is_as_it_fell() and result.mark == :blank

  if not dealt.is_complete() { panic("the pattern lacks a face") }
  Sheet { dealt }
}

pub fn Sheet.cut(self) -> Cut {
  claim result.net.solid == @dealt.solid and result.net.has_every_face()
  claim if @joins.is_empty() { result.net == @dealt }

  if @joins.last() is some(join) { join.cut } else { Cut { net: @dealt, lean: 0.0 } }
}

pub fn Sheet.is_as_it_fell(self) -> Bool { @joins.is_empty() and @turn == 0 }

pub fn Sheet.turn_by(edit self, hours: Int) {
  claim identical(self, Sheet { ..old self, turn: @turn })

  @turn = (@turn + hours).floor_mod(full_turn)
}

pub fn Sheet.join(edit self, edge: Size) {
  // It adds one step for Undo to take back, and changes nothing else.
  claim @joins.size == old @joins.size + 1 and identical(@joins[..@joins.size - 1], old @joins[..])
  claim @turn == old @turn and @mark == old @mark

  before = @cut()
  net = cutting.join(before.net, edge)
  still = cutting.partner(net.solid, edge).face
  lean = before.lean + bearing(before.net, still) - bearing(net, still)
  @joins.push(Join { edge, cut: Cut { net, lean } })
}

// The direction of a face's first side.
fn bearing(net: Net, face: Size) -> F64 {
  panel = net.panels.first_where(panel => panel.face == face) else panic("the net lacks a face")
  along = position(net.solid.grid, panel.corners[1]) - position(net.solid.grid, panel.corners[0])
  along.y.atan2(along.x)
}

// Returns the edge whose join was taken back.
pub fn Sheet.undo(edit self) -> Size? {
  claim identical(@joins[..], (old @joins)[..max(old @joins.size - 1, 0)])
  claim @turn == old @turn and @mark == old @mark

  @joins.pop()?.edge
}

pub fn Sheet.lay_as_it_fell(edit self) {
  claim @is_as_it_fell() and @mark == old @mark

  (@joins, @turn) = ([], 0)
}

pub fn Sheet.cross_off_or_restore(edit self) {
  claim (@mark == :crossed_off) == (old @mark == :blank)
  claim (@mark == :folded) == (old @mark == :folded)
  claim identical(self, Sheet { ..old self, mark: @mark })

  @mark = match @mark {
    :blank => :crossed_off
    :crossed_off => :blank
    :folded => :folded
  }
}

// For a pattern that was folded before this sheet was laid out.
pub fn Sheet.mark_folded(edit self) {
  claim identical(self, Sheet { ..old self, mark: :folded })

  @mark = :folded
}

// Returns false for a pattern that's crossed off, which is only restored.
pub fn Sheet.choose(edit self) -> Bool {
  claim result == (old @mark != :crossed_off)
  claim identical(self, Sheet { ..old self, mark: if result { :folded } else { :blank } })

  @mark = if @mark == :crossed_off { :blank } else { :folded }
  @mark == :folded
}
