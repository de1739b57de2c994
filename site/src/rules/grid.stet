// Flat geometry in whole numbers, so that "these edges meet" and "these panels don't overlap" are
// exact, with no tolerance to choose.

// One step up a grid is √stretch times as long as one step across. A stretch of 3 puts the corners
// of equilateral triangles and regular hexagons on whole numbers.
pub table Grid | stretch: Int {
  square       | 1
  triangular   | 3
}

// Steps across and up. There are `steps_per_unit` of them to each unit of a carton's size.
pub data Point { x: Int, y: Int }

// The wedge's slanted sides turn a panel by angles whose sines are thirteenths. That happens at
// most four times in one pattern, so with steps this fine every corner still lands on the grid.
pub const steps_per_unit = 13 * 13 * 13 * 13

// Claims use these two, so that they share no slip with the code below.
pub spec fn gap_squared(grid: Grid, a: Point, b: Point) -> Int {
  (a.x - b.x) * (a.x - b.x) + grid.stretch * (a.y - b.y) * (a.y - b.y)
}

// Twice the triangle's area, which is negative if its corners go clockwise.
pub spec fn signed_area(a: Point, b: Point, c: Point) -> Int {
  (b.x - a.x) * (c.y - a.y) - (b.y - a.y) * (c.x - a.x)
}

pub fn Grid.distance_squared(self, a: Point, b: Point) -> Int {
  (a.x - b.x) * (a.x - b.x) + @stretch * (a.y - b.y) * (a.y - b.y)
}

expect Grid.square.distance_squared(Point { x: 1, y: 1 }, Point { x: 4, y: 5 }) == 25
expect Grid.triangular.distance_squared(Point { x: 0, y: 0 }, Point { x: 1, y: 1 }) == 4

// This is positive if the point is to the left of the line from `from` to `to`, and 0 if it's on
// it.
pub fn leftness(from: Point, to: Point, point: Point) -> Int {
  (to.x - from.x) * (point.y - from.y) - (to.y - from.y) * (point.x - from.x)
}

// Slides and turns an outline so that one of its sides runs from `from` to `to`.
pub fn Grid.lay(self, outline: [Point], side: Size, from: Point, to: Point) -> List<Point> {
  start = outline[side]
  end = outline[(side + 1) % outline.size]

  // These are the cosine and the sine of the turn, each multiplied by `scale`.
  scale = @distance_squared(start, end)
  cos = (end.x - start.x) * (to.x - from.x) + @stretch * (end.y - start.y) * (to.y - from.y)
  sin = (end.x - start.x) * (to.y - from.y) - (end.y - start.y) * (to.x - from.x)
  outline.map(corner => {
    (x, y) = (corner.x - start.x, corner.y - start.y)
    Point {
      x: from.x + (cos * x - @stretch * sin * y) / scale,
      y: from.y + (sin * x + cos * y) / scale,
    }
  })
}
