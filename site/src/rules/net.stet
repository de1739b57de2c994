// A carton that's been cut along some edges and laid flat. A Net is built a panel at a time, and is
// in one piece and free of overlaps at every step.
import ./panel { Hinge, Panel, are_apart, ends, is_crease, is_true_to_face }
import ./solid { Solid }

pub type Net { pub readonly solid: Solid, pub readonly panels: List<Panel> }
  claim @panels.size > 0 and @panels[0].hinge is none
  // Each panel is the true size and shape of its face, with the printed side up.
  claim every panel in @panels { is_true_to_face(@solid, panel) }
  // It's in one piece, since each panel but the first is creased to an earlier one.
  claim every at in 1..@panels.size {
    @panels[at].hinge is some(hinge)
      and hinge.parent < at
      and is_crease(@solid, @panels[at], hinge, @panels[hinge.parent])
  }
  // No face comes twice, and no two panels overlap.
  claim every later in 0..@panels.size {
    every earlier in 0..later {
      @panels[earlier].face != @panels[later].face
        and are_apart(@panels[earlier].corners, @panels[later].corners)
    }
  }

pub spec fn Net.has_every_face(self) -> Bool {
  every face in 0..@solid.faces.size {
    any panel in @panels { panel.face == face }
  }
}

// A crease joins two sides that the rules for comparing cartons take to be glued together. So a
// pattern is judged as the carton that it folds into.
pub proof fn creases_join_twins(net: Net, at: Size, here: Size, there: Size) {
  spec sides = net.solid.sides

  require at < net.panels.size and here < sides.size and there < sides.size

  claim if net.panels[at].hinge is some(hinge)
      and (sides[here].face, sides[here].number) == (net.panels[at].face, hinge.side)
      and (sides[there].face, sides[there].number)
        == (net.panels[hinge.parent].face, hinge.parent_side) {
    sides[here].twin == there
  }
}

// A net of just one face.
pub fn Net.new(take solid: Solid, face: Size) -> Net {
  first = Panel { face, corners: solid.faces[face].outline, hinge: none }
  if not first.fits_face(solid) { panic("a face's outline goes clockwise") }
  Net { solid, panels: [first] }
}

// Opens out the face that's glued to one side of a panel. Returns false if that face is already in
// the net, or if there's no room for it.
pub fn Net.open_out(edit self, parent: Size, parent_side: Size) -> Bool {
  claim @solid == old @solid
  claim if result { @panels.size == old @panels.size + 1 } else { identical(self, old self) }

  across = @solid.side_across(@panels[parent].face, parent_side)
  if @has_face(across.face) { return false }

  (from, to) = ends(@panels[parent].corners, parent_side)
  corners = @solid.grid.lay(@solid.faces[across.face].outline, across.number, to, from)
  hinge = Hinge { side: across.number, parent, parent_side }
  added = Panel { face: across.face, corners, hinge }
  if not added.fits_face(@solid) or not added.meets(@panels[parent], hinge, @solid) {
    panic("a corner fell between the points of the grid")
  }

  if not @panels.all(other => other.is_clear_of(added)) { return false }
  @panels.push(added)
  true
}

fn Net.has_face(self, face: Int) -> Bool { @panels.any(panel => panel.face == face) }

pub fn Net.is_complete(self) -> Bool {
  claim result == @has_every_face()

  for face in 0..@solid.faces.size {
    if not @has_face(face) { return false }
  }

  true
}
