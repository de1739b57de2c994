// Flat geometry in whole numbers, so that "these edges meet" and "these panels don't overlap" are
// exact, with no tolerance to choose.

// One step up a grid is √stretch times as long as one step across. A stretch of 3 puts the corners
// of equilateral triangles and regular hexagons on whole numbers.
pub table Grid | stretch: Int {
  square       | 1
  triangular   | 3
}

// Steps across and up. There are `steps_per_unit` of them to each unit of a carton's size.
pub data Point { x: Int, y: Int }

// The wedge's slanted sides turn a panel by angles whose sines are thirteenths. That happens at
// most four times in one pattern, so with steps this fine every corner still lands on the grid.
pub const steps_per_unit = 13 * 13 * 13 * 13

pub fn Grid.distance_squared(self, a: Point, b: Point) -> Int {
  (a.x - b.x) * (a.x - b.x) + @stretch * (a.y - b.y) * (a.y - b.y)
}

expect Grid.square.distance_squared(Point { x: 1, y: 1 }, Point { x: 4, y: 5 }) == 25
expect Grid.triangular.distance_squared(Point { x: 0, y: 0 }, Point { x: 1, y: 1 }) == 4
