// A wing's outline and the cells that fill it. The code that grows cells works in floats and only
// proposes them. `Mesh.checked` decides in exact arithmetic, and is the only way to make a Mesh.
import ./geometry { Edge, Point, is_closed, turn, winding }
import ./tiling

// `hub` is a point inside the cell that has a clear view of all its sides.
pub data Cell { sides: List<Edge>, hub: Point }

pub fn Cell.covers(self, point: Point) -> Bool { winding(@sides, point) != 0 }

pub type Mesh { pub readonly outline: List<Edge>, pub readonly cells: List<Cell> }
  // Every cell is closed, and has room inside it.
  claim every cell in @cells { is_closed(cell.sides) and cell.covers(cell.hub) }
  // A point of the wing is in exactly one cell, and a point outside it is in none.
  claim every point: Point {
    @cells.count(cell => cell.covers(point)) == if winding(@outline, point) != 0 { 1 } else { 0 }
  }

pub fn Mesh.checked(take outline: List<Edge>, take cells: List<Cell>) -> Mesh? {
  claim if result is some(mesh) { mesh.outline == outline and mesh.cells == cells }

  if not cells.all(cell => cell.is_sound()) { return none }
  tip = try outline.find_where(side => side.to.x < side.from.x)
  if not turns_back_once(outline, tip) { return none }
  if not pairs_up(cells.flat_map(cell => cell.sides) + outline.map(side => side.flipped())) {
    return none
  }

  prove every point: Point {
    cells.count(cell => cell.covers(point)) == if winding(outline, point) != 0 { 1 } else { 0 }
  } by {
    tiling.is_covered_once(outline, tip, cells, point)
  }

  Mesh { outline, cells }
}

// Whether the cell is a closed loop that runs clockwise round its hub, and never doubles back.
pub fn Cell.is_sound(self) -> Bool {
  is_closed(@sides) and @sides.all(side => turn(side.from, side.to, @hub) > 0) and @covers(@hub)
}

// Whether the outline runs only rightward before the side at `tip`, and only leftward from there.
pub fn turns_back_once(outline: [Edge], tip: Int) -> Bool {
  is_closed(outline) and every i in 0..outline.size {
    if i < tip {
      outline[i].from.x <= outline[i].to.x
    } else {
      outline[i].to.x <= outline[i].from.x
    }
  }
}

// Whether each edge is walked as often in one direction as in the other.
fn pairs_up(edges: [Edge]) -> Bool {
  claim if result { is_permutation(edges, edges.map(edge => edge.flipped())) }

  edges.sorted() == edges.map(edge => edge.flipped()).sorted()
}
