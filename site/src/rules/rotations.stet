// What it means to turn a solid so that it fills the same space, and how to find every such turn.

// One side of one face. Each edge of a solid is two sides, one for each face that meets there.
pub data Side {
  face: Size,
  number: Size,  // Its place among its face's sides, counterclockwise as seen from outside.
  corner: Size,  // The corner of the solid at which it starts.
  next: Size,    // The side that follows it round its face.
  twin: Size,    // The side that it's glued to.
  length_squared: Int,
  heading: Int,  // How far it's turned from its face's first side, in the hours that a Print uses.
}

// For each side, the side whose place it takes.
pub type Rotation = List<Size>

// A rotation keeps each side's length, the side that it's glued to and the side that follows it. A
// mirror image would reverse the order round each face, so it doesn't count.
pub spec fn is_rotation(sides: [Side], rotation: [Size]) -> Bool {
  rotation.size == sides.size and every at, side in sides {
    rotation[at] < sides.size
      and sides[rotation[at]].length_squared == side.length_squared
      and rotation.get(side.next) == sides[rotation[at]].next
      and rotation.get(side.twin) == sides[rotation[at]].twin
  }
}

// The solid must be listed so that each side but the first is reached from an earlier one.
pub fn all_rotations(sides: [Side]) -> List<Rotation> {
  require sides.size > 0
  claim every rotation: Rotation { result.has(rotation) == is_rotation(sides, rotation) }

  var found = List<Rotation>()
  for target in 0..sides.size {
    invariant every rotation: Rotation {
      found.has(rotation) == (is_rotation(sides, rotation) and rotation[0] < target)
    }

    candidate = follow_from(sides, target)
    if fits(sides, candidate) { found.push(candidate) }
  }

  found
}

// Once the first side is placed, all the others have to follow. So this returns the only rotation
// that could take the first side to `target`.
fn follow_from(sides: [Side], target: Size) -> Rotation {
  require sides.size > 0
  claim result.first() == target
  claim every rotation: Rotation {
    if is_rotation(sides, rotation) and rotation[0] == target { rotation == result }
  }

  var placed: Rotation = [target]
  for at in 1..sides.size {
    invariant placed.size == at and placed[0] == target
    invariant every rotation: Rotation {
      if is_rotation(sides, rotation) and rotation[0] == target {
        every earlier in 0..at { rotation[earlier] == placed[earlier] }
      }
    }

    from = sides[..at].find_where(side => side.next == at or side.twin == at)
      else panic("a side can't be reached from those before it")
    moved = sides[placed[from]]
    placed.push(if sides[from].next == at { moved.next } else { moved.twin })
  }

  placed
}

fn fits(sides: [Side], rotation: [Size]) -> Bool {
  claim result == is_rotation(sides, rotation)

  if rotation.size != sides.size { return false }
  for at, side in sides {
    moved = sides.get(rotation[at]) else return false
    if moved.length_squared != side.length_squared { return false }
    if rotation.get(side.next) != moved.next { return false }
    if rotation.get(side.twin) != moved.twin { return false }
  }

  true
}
