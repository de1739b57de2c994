// Cutting and taping a net. An edge goes by its place in the list of the solid's sides.
import ./net { Net }
import ./rotations { Side }
import ./solid { Solid }

// The edge that this one meets when a pattern is folded, however it's been cut.
pub fn partner(solid: Solid, edge: Size) -> Side {
  // They're on two faces, and run between the same two corners of the carton.
  claim result.face != solid.sides[edge].face
  claim corners_of(solid, result) is some((from, to))
    and corners_of(solid, solid.sides[edge]) == some((to, from))

  solid.sides[solid.sides[edge].twin]
}

spec fn corners_of(solid: Solid, side: Side) -> (Size, Size)? {
  corners = (try solid.faces.get(side.face)).corners
  (try corners.get(side.number), try corners.get((side.number + 1) % corners.size))
}

pub fn is_cut(net: Net, edge: Size) -> Bool {
  (face, other) = (net.solid.sides[edge].face, partner(net.solid, edge).face)
  hangs_from(net, face) != other and hangs_from(net, other) != face
}

// The face that this one is creased to, on the way to the first panel.
fn hangs_from(net: Net, face: Size) -> Size? {
  panel = try net.panels.first_where(panel => panel.face == face)
  net.panels[(try panel.hinge).parent].face
}

// The cut edges, in the order that they come on a clockwise walk round the pattern.
pub fn cut_edges(net: Net) -> List<Size> {
  sides = net.solid.sides
  var edges = List<Size>(), edge: Size = 0
  while not edges.has(edge) {
    if is_cut(net, edge) {
      edges.push(edge)
      edge = sides[edge].next
    } else {
      edge = partner(net.solid, edge).next
    }
  }

  edges.reversed()
}

// Tapes a cut edge to its partner, and cuts the first crease on the way from the one to the other.
// The net is opened out afresh from its first face, since a wedge's flap that was moved again and
// again would leave the grid.
pub fn join(net: Net, edge: Size) -> Net {
  claim result.solid == net.solid and result.has_every_face()

  (face, other) = (net.solid.sides[edge].face, partner(net.solid, edge).face)
  neighbor = first_step(net, face, other)
  var joined = Net(copy net.solid, net.panels[0].face)
  for parent in 0..net.panels.size {
    here = joined.panels.get(parent)?.face else break
    for at, side in net.solid.sides {
      if side.face != here { continue }
      pair = (here, partner(net.solid, at).face)
      if are_both(pair, face, other) or not (is_cut(net, at) or are_both(pair, face, neighbor)) {
        _ = joined.open_out(parent, side.number)
      }
    }
  }

  if not joined.is_complete() { panic("the join would lay one face on another") }
  joined
}

fn are_both(pair: (Size, Size), a: Size, b: Size) -> Bool { pair == (a, b) or pair == (b, a) }

// The face that comes after `from`, going by creases to `to`.
fn first_step(net: Net, from: Size, to: Size) -> Size {
  var face = to
  while hangs_from(net, face) is some(parent) {
    if parent == from { return face }
    face = parent
  }

  hangs_from(net, from) else panic("the net is in two pieces")
}
