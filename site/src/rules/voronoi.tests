import random

fn spot(x: F64, y: F64) -> Spot { Spot { x, y } }

fn field() -> List<Spot> { [spot(0, 0), spot(8, 0), spot(8, 2), spot(0, 2)] }

test "two sites share a field along the line halfway between them" {
  shares = territories(field(), [spot(3, 1), spot(1, 1)])
  expect shares.map(share => centroid(share)) == [spot(1, 1), spot(5, 1)]
}

test "no corner of a territory is nearer to another site" (seed: u32) {
  var rng = random.new(seed)
  sites =
    List.filled_by(20, _ => spot(8.0 * rng.float(), 2.0 * rng.float())).sorted_by(site => site.x)
  shares = territories(field(), sites)
  expect shares.size == 20
  for i, share in shares {
    for corner in share {
      own = squared_distance(corner, sites[i])
      expect sites.all(rival => own < squared_distance(corner, rival) + 1e-9)
    }
  }
}
