// Exact plane geometry, in whole micrometres. x runs from a wing's root to its tip, and y from its
// leading edge to its trailing edge.

pub const microns_per_mm = 1000.0

pub type Microns = Int where -100_000 <= it <= 100_000

pub data Point { x: Microns, y: Microns }
pub Point is Ordered

pub fn Point.nearest(x: F64, y: F64) -> Point { Point { x: rounded(x), y: rounded(y) } }

fn rounded(microns: F64) -> Microns {
  microns.round().to_int(-100_000, 100_000) else panic("a point is far off the wing")
}

pub data Edge { from: Point, to: Point }
pub Edge is Ordered

pub fn Edge.flipped(self) -> Edge { Edge { from: @to, to: @from } }

// Twice the area of the triangle. It's positive if a, b and c run clockwise on the screen.
pub fn turn(a: Point, b: Point, c: Point) -> Int {
  (a.x - c.x) * (b.y - c.y) - (a.y - c.y) * (b.x - c.x)
}

// The sides of the polygon that has these corners, without any that have no length.
pub fn sides_of(corners: [Point]) -> List<Edge> {
  sides = List.filled_by(corners.size, i => Edge {
    from: corners[i],
    to: corners[(i + 1) % corners.size],
  })

  sides.into_filtered(side => side.from != side.to)
}

// Whether each side starts where the one before it ended, all the way round.
pub fn is_closed(sides: [Edge]) -> Bool {
  sides.size >= 3
    and sides[sides.size - 1].to == sides[0].from
    and every i in 1..sides.size { sides[i - 1].to == sides[i].from }
}

fn passes_over(left: Point, right: Point, point: Point) -> Bool {
  left.x <= point.x < right.x and turn(left, right, point) > 0
}

// 1 if the edge passes above the point going right, -1 if it does so going left, and otherwise 0.
pub fn crossing(edge: Edge, point: Point) -> Int {
  if passes_over(edge.from, edge.to, point) { return 1 }
  if passes_over(edge.to, edge.from, point) { return -1 }
  0
}

// How many times a loop winds clockwise round the point: 1 inside a plain shape, and 0 outside it.
// A point on the line between two shapes counts as inside just one of them.
pub fn winding(sides: [Edge], point: Point) -> Int { sides.sum(side => crossing(side, point)) }

// Twice the area inside a clockwise loop.
pub fn double_area(sides: [Edge]) -> Int {
  sides.sum(side => turn(side.from, side.to, Point { x: 0, y: 0 }))
}

// The y at this x of a line that runs rightward, if it reaches there.
pub fn depth_at(line: [Point], x: Int) -> Int? {
  next = line.partition_point(point => point.x <= x)
  (left, right) = (try line.get(next - 1), try line.get(next))
  left.y + (right.y - left.y) * (x - left.x) / (right.x - left.x)
}
