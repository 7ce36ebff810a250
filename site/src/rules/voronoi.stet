// Shares a polygon out among some sites, giving each the part that's nearest to it.

pub data Spot { x: F64, y: F64 }
pub Spot is vector

fn dot(a: Spot, b: Spot) -> F64 { a.x * b.x + a.y * b.y }

fn squared_distance(a: Spot, b: Spot) -> F64 {
  (a.x - b.x) * (a.x - b.x) + (a.y - b.y) * (a.y - b.y)
}

// In each round of settling, every site moves to the middle of its territory. That evens them out,
// into ladders where the polygon is narrow and a honeycomb where it's wide.
pub fn settle(polygon: [Spot], sites: [Spot], rounds: Int) -> List<List<Spot>> {
  var shares = territories(polygon, sites)
  for _ in 0..rounds {
    shares = territories(polygon, shares.map(share => centroid(share)))
  }

  shares
}

fn territories(polygon: [Spot], sites: [Spot]) -> List<List<Spot>> {
  in_order = sites.sorted_by(site => site.x)
  shares = List.filled_by(in_order.size, index => territory(polygon, in_order, index))
  shares.into_filtered(share => share.size >= 3)
}

// The sites are in order of x, so rivals are tried outward until they're too far off to matter.
fn territory(polygon: [Spot], sites: [Spot], index: Int) -> List<Spot> {
  site = sites[index]
  var share = polygon.list(), reach = F64.infinity()
  for offset in 1..sites.size {
    var is_any_near = false
    for other in [index - offset, index + offset] {
      rival = sites.get(other) else continue
      if (rival.x - site.x) * (rival.x - site.x) < reach { is_any_near = true }
      if squared_distance(site, rival) < reach {
        share = nearer_part(share, site, rival)
        reach = squared_reach(share, site)
      }
    }

    if not is_any_near { break }
  }

  share
}

// A rival can only take a corner if it's less than twice as far from the site as that corner is.
fn squared_reach(share: [Spot], site: Spot) -> F64 {
  var farthest = 0.0
  for corner in share { farthest = max(farthest, squared_distance(corner, site)) }

  4.0 * farthest
}

fn nearer_part(polygon: [Spot], site: Spot, rival: Spot) -> List<Spot> {
  toward = rival - site
  halfway = dot(toward, (site + rival) / 2.0)
  var kept = List<Spot>()
  for i, corner in polygon {
    next = polygon[(i + 1) % polygon.size]
    (past, next_past) = (dot(toward, corner) - halfway, dot(toward, next) - halfway)
    if past <= 0.0 { kept.push(corner) }
    if (past <= 0.0) != (next_past <= 0.0) {
      kept.push(corner + (next - corner) * (past / (past - next_past)))
    }
  }

  kept
}

pub fn centroid(polygon: [Spot]) -> Spot {
  var moment = Spot { x: 0.0, y: 0.0 }, area = 0.0
  for i in 2..polygon.size {
    (a, b) = (polygon[i - 1] - polygon[0], polygon[i] - polygon[0])
    weight = a.x * b.y - a.y * b.x
    moment = moment + (a + b) * weight
    area += weight
  }

  if area > 0.0 { polygon[0] + moment / (3.0 * area) } else { polygon[0] }
}
