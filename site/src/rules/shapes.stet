// The five kinds of carton, as corners in space and as solids for the rules to work on.
import math { tau }
import vectors { Vec2, Vec3, vec2, vec3 }
import ./face { Face }
import ./grid { Grid, Point, steps_per_unit }
import ./solid { Solid }

pub table Shape | title: Str      | grid: Grid {
  cube          | "Snack cube"    | :square
  wedge         | "Cheese wedge"  | :square
  juice_box     | "Juice box"     | :square
  sweets_packet | "Sweets packet" | :triangular
  sweets_tube   | "Sweets tube"   | :triangular
}

// Each face lists its corners counterclockwise as seen from outside, and touches the face before
// it.
pub data Mesh { corners: List<Vec3<F64>>, faces: List<List<Size>> }

pub fn Shape.mesh(self) -> Mesh {
  match self {
    :cube => prism(rectangle(2.0, 2.0), 2.0)
    :wedge => prism([vec2(-5.0, -4.0), vec2(5.0, -4.0), vec2(0.0, 8.0)], 8.0)
    :juice_box => prism(rectangle(6.0, 4.0), 8.0)
    :sweets_packet => octahedron()
    :sweets_tube => prism(hexagon(8.0), 6.0 * F64(3).sqrt())
  }
}

pub fn Shape.solid(self) -> Solid {
  mesh = @mesh()
  Solid(@grid, mesh.faces.map(corners => Face {
    corners,
    outline: flatten(corners.map(corner => mesh.corners[corner])).map(at => snap(@grid, at)),
  }))
}

// Where a point of the grid is, in the units of a mesh.
pub fn position(grid: Grid, point: Point) -> Vec2<F64> {
  vec2(F64(point.x), F64(point.y) * F64(grid.stretch).sqrt()) / F64(steps_per_unit)
}

// The sizes above were chosen so that each corner of a face is a whole number of strides from the
// first, and rounding only removes the error of the floats.
fn snap(grid: Grid, at: Vec2<F64>) -> Point {
  Point {
    x: at.x.round().to_int_clamped() * steps_per_unit,
    y: (at.y / F64(grid.stretch).sqrt()).round().to_int_clamped() * steps_per_unit,
  }
}

fn flatten(corners: [Vec3<F64>]) -> List<Vec2<F64>> {
  along = (corners[1] - corners[0]).normalize_or_zero()
  corners.map(corner => {
    offset = corner - corners[0]
    vec2(offset.dot(along), offset.cross(along).length())
  })
}

fn rectangle(width: F64, height: F64) -> List<Vec2<F64>> {
  (x, y) = (width / 2.0, height / 2.0)
  [vec2(-x, -y), vec2(x, -y), vec2(x, y), vec2(-x, y)]
}

fn hexagon(side: F64) -> List<Vec2<F64>> {
  List.filled_by(6, i => vec2((F64(i) * tau / 6.0).cos(), (F64(i) * tau / 6.0).sin()) * side)
}

// The faces are the floor, each wall in turn, and the lid.
fn prism(base: [Vec2<F64>], height: F64) -> Mesh {
  count = base.size
  floor = List.filled_by(count, i => Size((1 - i).floor_mod(count)))
  walls = List.filled_by(count, i => wall(i, (i + 1) % count, count))
  lid = List.filled_by(count, i => Size(count + i))
  Mesh {
    corners: base.map(at => Vec3.of(at, -height / 2.0)) + base.map(at => Vec3.of(at, height / 2.0)),
    faces: [floor] + walls + [lid],
  }
}

fn wall(left: Size, right: Size, count: Size) -> List<Size> {
  [left, right, right + count, left + count]
}

// Its edges are 2 long.
fn octahedron() -> Mesh {
  tip = vec3(0.0, 0.0, F64(2).sqrt())
  Mesh {
    corners: rectangle(2.0, 2.0).map(at => Vec3.of(at, 0.0)) + [tip, -tip],
    faces: [[4, 0, 1], [4, 1, 2], [4, 2, 3], [4, 3, 0], [0, 3, 5], [5, 3, 2], [5, 2, 1], [5, 1, 0]],
  }
}
