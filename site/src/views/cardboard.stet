// Draws faces that have been projected, whether they make a carton or a flat pattern.
import ../rules/net { Net }
import ../rules/panel { ends }
import ../rules/pictures { Print }
import ../scene/model { Model, Spin }
import ../scene/tiles { Tile, points, project }

// A carton stays within this distance of the origin, however it's turned.
pub const carton_zoom = 100.0

pub view Face(tile: Tile) {
  outline = points(tile.corners)

  <g class="face" class.bare={not tile.is_face_up}>
    <polygon class="board" points={outline} fill={tile.picture.color}/>
    if tile.is_face_up {
      <use href="#art-{tile.picture.name}" transform={tile.picture_transform}/>
    }
    <polygon class="shade" points={outline} opacity={tile.shade.to_fixed(2)}/>
  </g>
}

// A closed carton, whose far faces are hidden.
pub view Carton(carton: Model, prints: [Print], spin: Spin) {
  facets = carton.facets.map(facet => facet.spun(spin))

  for tile in project(facets, prints, carton_zoom) if tile.is_face_up { <Face tile={tile}/> }
}

pub view Shadow() {
  <ellipse class="shadow" cy="76" rx="84" ry="22"/>
}

// A net, whose facets have been folded as far as they should be.
pub view Opened(net: Net, tiles: [Tile], has_creases: Bool = true) {
  for tile in tiles {
    <Face tile={tile}/>
  }

  for panel in net.panels if has_creases key panel.face {
    hinge = panel.hinge else continue
    tile = tiles.first_where(tile => tile.face == panel.face) else continue
    (from, to) = ends(tile.corners, hinge.side)
    <polyline class="crease" points={points([from, to])}/>
  }
}
