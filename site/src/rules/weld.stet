// Where a cross vein ends on a main vein, its corner is rounded to a micrometre, and so lies a hair
// off that vein. Welding bends the cell on the other side through the same corner, to close the
// crack.
import ./geometry { Edge, Point, turn }

// In micrometres. Rounding moves a corner, and each end of the side, by at most 0.71.
const widest_crack = 1.5

pub fn weld(loops: [List<Edge>]) -> List<List<Edge>> {
  sides = loops.flatten()
  walked = Set.of(sides)
  var loose_ends = sides.filter(side => not walked.has(side.flipped())).map(side => side.from)
  loose_ends.sort()
  loose_ends.dedup()
  loops.map(ring => ring.flat_map(side => {
    if walked.has(side.flipped()) { [side] } else { bent_through(side, loose_ends) }
  }))
}

// `corners` is sorted, so that those in line with the side can be found quickly.
fn bent_through(side: Edge, corners: [Point]) -> List<Edge> {
  start = corners.partition_point(corner => corner.x < min(side.from.x, side.to.x))
  end = corners.partition_point(corner => corner.x <= max(side.from.x, side.to.x))
  between = corners[start..end].filter(corner => lies_on(side, corner))
  stops = [side.from] + between.sorted_by(corner => progress(side, corner)) + [side.to]
  List.filled_by(stops.size - 1, i => Edge { from: stops[i], to: stops[i + 1] })
}

fn lies_on(side: Edge, corner: Point) -> Bool {
  squared_length = progress(side, side.to)
  0 < progress(side, corner) < squared_length
    and F64(turn(side.from, side.to, corner).abs()) <= widest_crack * F64(squared_length).sqrt()
}

// How far along the side a corner is, times the side's length.
fn progress(side: Edge, corner: Point) -> Int {
  (from, to) = (side.from, side.to)
  (corner.x - from.x) * (to.x - from.x) + (corner.y - from.y) * (to.y - from.y)
}
