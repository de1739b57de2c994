// Draws faces that have been projected, whether they make a carton or a flat pattern.
import vectors { vec2 }
import ../../rules/net { Net }
import ../../rules/panel { ends }
import ../../rules/pictures { Print }
import ../../scene/model { Flat, Model, Spin }
import ../../scene/tiles { Tile, points, project }

// A carton stays within this distance of the origin, however it's turned.
pub const carton_zoom = 100.0

// A square that holds a carton at that zoom, with this much to spare on each side.
pub fn view_box_around_carton(margin: F64) -> Text {
  reach = carton_zoom + margin
  [-reach, -reach, 2.0 * reach, 2.0 * reach].map(number => number.to_fixed(0)).join(" ")
}

pub const carton_view_box = view_box_around_carton(10.0)

// A flat pattern on the road is turned and zoomed to fit this. The bench and the fold use it too,
// so that they begin with the pattern at the same angle.
pub const pattern_frame: Flat = vec2(300.0, 390.0)

pub view Face(tile: Tile) {
  outline = points(tile.corners)

  <g class="face" class.bare={not tile.is_face_up}>
    <polygon class="board" points={outline} fill={tile.picture.color}/>
    if tile.is_face_up {
      <use href="#art-{tile.picture.name}" transform={tile.picture_transform}/>
    }
    <polygon class="shade" points={outline} opacity={tile.shade.to_fixed(2)}/>
  </g>
}

// A closed carton, whose far faces are hidden.
pub view Carton(carton: Model, prints: [Print], spin: Spin) {
  facets = carton.facets.map(facet => facet.spun(spin))

  for tile in project(facets, prints, carton_zoom) if tile.is_face_up { <Face tile={tile}/> }
}

pub view Shadow() {
  <ellipse class="shadow" cy="76" rx="84" ry="22"/>
}

// A net, whose facets have been folded as far as they should be.
pub view Opened(net: Net, tiles: [Tile], has_creases: Bool = true) {
  for tile in tiles {
    <Face tile={tile}/>
  }

  for panel in net.panels if has_creases key panel.face {
    hinge = panel.hinge else continue
    tile = tiles.first_where(tile => tile.face == panel.face) else continue
    (from, to) = ends(tile.corners, hinge.side)
    <polyline class="crease" points={points([from, to])}/>
  }
}
