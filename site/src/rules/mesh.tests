import ./geometry { sides_of }

fn polygon(corners: [(Int, Int)]) -> List<Edge> {
  sides_of(corners.map(((x, y)) => Point { x, y }))
}

fn strip(left: Int, right: Int) -> Cell {
  sides = polygon([(left, 0), (right, 0), (right, 10), (left, 10)])
  Cell { sides, hub: Point { x: (left + right) / 2, y: 5 } }
}

// The outline is 30 wide, with room for three squares.
fn fits(take cells: List<Cell>) -> Bool {
  outline = polygon([(0, 0), (10, 0), (20, 0), (30, 0), (30, 10), (20, 10), (10, 10), (0, 10)])
  Mesh.checked(outline, cells) is not none
}

test "cells that fill the outline are accepted in any order" {
  expect fits([strip(0, 10), strip(10, 20), strip(20, 30)])
  expect fits([strip(20, 30), strip(0, 10), strip(10, 20)])
}

test "a gap is refused, even one of a micrometre" {
  expect not fits([])
  expect not fits([strip(0, 10), strip(20, 30)])
  expect not fits([strip(0, 10), strip(10, 19), strip(20, 30)])
}

test "an overlap is refused, and so is a cell outside the wing" {
  expect not fits([strip(0, 11), strip(10, 20), strip(20, 30)])
  expect not fits([strip(0, 10), strip(10, 20), strip(10, 20), strip(20, 30)])
  expect not fits([strip(0, 10), strip(10, 20), strip(20, 30), strip(30, 40)])
}

test "the count can't be padded with cells whose sides cancel out" {
  whole: List<Cell> = [strip(0, 10), strip(10, 20), strip(20, 30)]
  expect not fits(whole + [strip(2, 8), strip(8, 2)])
  expect not fits(whole + [strip(5, 5)])
}

test "a wing can't be covered twice by an outline that goes round twice" {
  square = strip(0, 10)
  expect Mesh.checked(square.sides, [square]) is not none
  expect Mesh.checked(square.sides + square.sides, [square, square]) is none
}

test "a point on a vein belongs to one of the cells beside it" {
  point = Point { x: 10, y: 5 }
  expect strip(10, 20).covers(point) and not strip(0, 10).covers(point)
}
