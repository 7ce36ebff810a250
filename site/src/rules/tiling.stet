// The proof that cells which pass `Mesh.checked` leave no gaps and never overlap.
//
// Each vein is walked once in each direction, by the cells on its two sides. So the cells' windings
// round any point add up to the outline's. No cell's winding is negative, and the outline's is at
// most 1. That leaves room for just one cell inside the outline, and none outside it.
import ./geometry { Edge, Point, crossing, is_closed, turn, winding }
import ./mesh { Cell, turns_back_once }

pub proof fn is_covered_once(outline: [Edge], tip: Int, cells: [Cell], point: Point) {
  spec inner = cells.flat_map(cell => cell.sides)
  spec edges = inner + outline.map(side => side.flipped())

  require is_permutation(edges, edges.map(edge => edge.flipped()))
  require every cell in cells { cell.is_sound() }
  require turns_back_once(outline, tip)

  claim cells.count(cell => cell.covers(point)) == if winding(outline, point) != 0 { 1 } else { 0 }

  flipping_negates(edges, point)
  flipping_negates(outline, point)
  windings_add_up(cells, point)

  // The veins cancel out, and leave the outline.
  prove cells.sum(cell => winding(cell.sides, point)) == winding(outline, point)
  prove every cell in cells { winding(cell.sides, point) >= 0 } by {
    fan_is_not_negative(cell, cell.sides.size, point)
  }

  outline_winds_at_most_once(outline, tip, outline.size, point)
  counts_its_windings(cells, point)
}

proof fn flipping_negates(edges: [Edge], point: Point) {
  claim edges.map(edge => edge.flipped()).sum(edge => crossing(edge, point))
    == -edges.sum(edge => crossing(edge, point))
}

proof fn windings_add_up(cells: [Cell], point: Point) {
  claim cells.flat_map(cell => cell.sides).sum(edge => crossing(edge, point))
    == cells.sum(cell => winding(cell.sides, point))
}

proof fn counts_its_windings(cells: [Cell], point: Point) {
  require every cell in cells { winding(cell.sides, point) >= 0 }

  spec total = cells.sum(cell => winding(cell.sides, point))
  claim total >= 0 and if total <= 1 { cells.count(cell => cell.covers(point)) == total }
}

proof fn triangle_is_not_negative(a: Point, b: Point, c: Point, point: Point) {
  require turn(a, b, c) > 0
  claim crossing(Edge { from: a, to: b }, point)
      + crossing(Edge { from: b, to: c }, point)
      + crossing(Edge { from: c, to: a }, point)
    >= 0

  // The point cuts the triangle into three, whose signed areas add up to its own.
  prove turn(a, b, point) + turn(b, c, point) + turn(c, a, point) == turn(a, b, c)
}

// A cell's first `count` sides, closed by two spokes to its hub, are a fan of clockwise triangles.
proof fn fan_is_not_negative(cell: Cell, count: Int, point: Point) {
  require cell.is_sound() and 1 <= count <= cell.sides.size

  spec last = cell.sides[count - 1]
  claim crossing(Edge { from: cell.hub, to: cell.sides[0].from }, point)
      + winding(cell.sides[..count], point)
      + crossing(Edge { from: last.to, to: cell.hub }, point)
    >= 0

  triangle_is_not_negative(last.from, last.to, cell.hub, point)
  if count > 1 { fan_is_not_negative(cell, count - 1, point) }
}

proof fn outline_winds_at_most_once(outline: [Edge], tip: Int, count: Int, point: Point) {
  require turns_back_once(outline, tip) and 1 <= count <= outline.size

  spec is_short_of_point = count <= tip and outline[count - 1].to.x <= point.x
  claim winding(outline[..count], point) <= if is_short_of_point { 0 } else { 1 }

  if count > 1 { outline_winds_at_most_once(outline, tip, count - 1, point) }
}
