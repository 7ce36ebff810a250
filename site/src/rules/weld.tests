import ./geometry { sides_of }

fn polygon(corners: [(Int, Int)]) -> List<Edge> {
  sides_of(corners.map(((x, y)) => Point { x, y }))
}

test "a long side is bent through its neighbour's corners, in order" {
  above = polygon([(0, 0), (90, 0), (90, 50), (0, 50)])
  below = polygon([(0, 50), (30, 51), (60, 49), (90, 50), (45, 90)])
  bent = polygon([(0, 0), (90, 0), (90, 50), (60, 49), (30, 51), (0, 50)])
  expect weld([above, below]) == [bent, below]
}

test "a real gap is left for the check to find" {
  above = polygon([(0, 0), (90, 0), (90, 50), (0, 50)])
  below = polygon([(0, 50), (30, 52), (90, 50), (45, 90)])
  expect weld([above, below]) == [above, below]
}
