// Draws faces that have been projected, whether they make a carton or a flat pattern.
import ../scene/tiles { Tile, points }

pub view Face(tile: Tile) {
  outline = points(tile.corners)

  <g class="face" class.bare={not tile.is_face_up}>
    <polygon class="card" points={outline} fill={tile.picture.color}/>
    if tile.is_face_up {
      <use href="#art-{tile.picture.name}" transform={tile.picture_transform}/>
    }
    <polygon class="shade" points={outline} opacity={tile.shade.to_fixed(2)}/>
  </g>
}
