// A carton's place in space, for drawing. x points right, y up and z at the viewer.
import vectors { Vec2, Vec3, vec3 }
import extra/space
import ../rules/grid { Point }
import ../rules/shapes { Shape, position }
import ../rules/solid { Solid }

pub type Flat = Vec2<F64>
pub type Vector = Vec3<F64>
pub type Spin = space.Quat<F64>
pub type Pose = space.Pose<F64>

pub const rightward: Vector = vec3(1.0, 0.0, 0.0)
pub const upward: Vector = vec3(0.0, 1.0, 0.0)
pub const forward: Vector = vec3(0.0, 0.0, 1.0)
pub const no_spin: Spin = space.Quat.identity()

// Each face has its own plane, in which its outline lies. Its pose puts that plane on the carton.
pub data Facet { outline: List<Flat>, pose: Pose }

// A model is scaled so that its farthest corner is 1 from its middle.
pub data Model { solid: Solid, facets: List<Facet>, scale: F64 }

pub fn Model.new(shape: Shape) -> Model {
  (mesh, solid) = (shape.mesh(), shape.solid())
  scale = 1.0 / (mesh.corners.map(corner => corner.length()).max() else panic("there's no corner"))
  facets = solid.faces.map(face => Facet {
    outline: face.outline.map(point => position(solid.grid, point) * scale),
    pose: pose_through(face.corners.map(corner => mesh.corners[corner] * scale)),
  })

  Model { solid, facets, scale }
}

// Where a point of a net is, at the model's scale.
pub fn Model.on_road(self, point: Point) -> Vector {
  Vec3.of(position(@solid.grid, point) * @scale, 0.0)
}

// The pose that lays an outline on these corners.
pub fn pose_through(corners: [Vector]) -> Pose {
  x = (corners[1] - corners[0]).normalize_or_zero()
  z = x.cross(corners[2] - corners[0]).normalize_or_zero()
  turn = space.Quat.from_mat3(space.Mat3 { x, y: z.cross(x), z }) else panic("a face has no area")
  space.Pose { turn, at: corners[0] }
}

// The direction in which the printed side faces.
pub fn Facet.normal(self) -> Vector { @pose.turn.rotate(forward) }

pub fn Facet.place(self, point: Flat) -> Vector { @pose.transform_point(Vec3.of(point, 0.0)) }

pub fn Facet.corners(self) -> List<Vector> { @outline.map(point => @place(point)) }

pub fn Facet.spun(self, spin: Spin) -> Facet {
  Facet { ..self, pose: space.Pose { turn: spin.times(@pose.turn), at: spin.rotate(@pose.at) } }
}

// The middle and the radius of the largest circle that fits on the face. Weighting each corner by
// the side after next finds that for any triangle, and for rectangles and regular shapes too.
pub fn Facet.inner_circle(self) -> (Flat, F64) {
  count = @outline.size
  var sum = Vec2.zero<F64>(), perimeter = 0.0
  for i, corner in @outline {
    weight = (@outline[(i + 1) % count] - @outline[(i + 2) % count]).length()
    sum += corner * weight
    perimeter += weight
  }

  middle = sum / perimeter
  distances = List.filled_by(count, i => {
    (@outline[(i + 1) % count] - @outline[i]).normalize_or_zero().cross(middle - @outline[i])
  })

  (middle, distances.min() else 0.0)
}

// A turn about an axis, which is counterclockwise as seen from its tip.
pub fn spin_about(axis: Vector, radians: F64) -> Spin {
  space.Quat.from_rotation_vector(axis.normalize_or_zero() * radians)
}
