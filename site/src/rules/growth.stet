// Grows the small cells of one panel. Nothing here is trusted: the Mesh checks what comes out.
import random { Rng }
import ./frame { Panel }
import ./geometry { Edge, Point, sides_of }
import ./traits { Origin }
import ./voronoi { Spot }

// `spacing` is between cells, in micrometres. At the trailing margin it's multiplied by `rim`.
// `stretch` is how much longer than wide a cell tends to be.
pub type Habit { spacing: F64, rim: F64, stretch: F64, settling_rounds: Int }

// Food crowds more cells in. Warmth hurries a nymph, whose cells are drawn out and less settled.
pub fn Habit.new(origin: Origin) -> Habit {
  Habit {
    spacing: 1650.0 * 0.955.powi(origin.strength(:cells)),
    rim: 1.1 - 0.13 * F64(origin.strength(:rim)),
    stretch: 0.82 * 1.16.powi(origin.strength(:grain)),
    settling_rounds: 5 - origin.strength(:grain) / 2,
  }
}

// Cells grow round in a squeezed copy of the panel, and are stretched when it's let out again.
pub fn grow_cells(panel: Panel, margin: [Point], habit: Habit, edit rng: Rng) -> List<List<Edge>> {
  squeeze = habit.stretch.sqrt()
  polygon = panel.corners().map(corner => squeezed(spot_at(corner), squeeze))
  sites = scatter(panel, margin, habit, edit rng).map(site => squeezed(site, squeeze))
  voronoi.settle(polygon, sites, habit.settling_rounds).map(share => {
    sides_of(share.map(corner => Point.nearest(corner.x * squeeze, corner.y / squeeze)))
  })
}

pub fn middle_of(sides: [Edge]) -> Point {
  middle = voronoi.centroid(sides.map(side => spot_at(side.from)))
  Point.nearest(middle.x, middle.y)
}

fn spot_at(point: Point) -> Spot { Spot { x: F64(point.x), y: F64(point.y) } }

fn squeezed(spot: Spot, squeeze: F64) -> Spot { Spot { x: spot.x / squeeze, y: spot.y * squeeze } }

const steps_down = 12

// Walks down each column of the panel in turn, and drops a site whenever it has passed room for
// one.
fn scatter(panel: Panel, margin: [Point], habit: Habit, edit rng: Rng) -> List<Spot> {
  var sites = List<Spot>(), room = 0.3 + 0.4 * rng.float()
  for column in 1..panel.front.size {
    (left, right) = (panel.front[column - 1].x, panel.front[column].x)
    height = spot_in(panel, column, 0.5, 1.0).y - spot_in(panel, column, 0.5, 0.0).y
    edge = F64(margin[margin.partition_point(point => point.x < right)].y)
    for step in 0..steps_down {
      site = spot_in(panel, column, rng.float(), (F64(step) + rng.float()) / F64(steps_down))
      room += F64(right - left) * height / F64(steps_down) / habit.cell_area(site, edge, height)
      if room >= 1.0 {
        sites.push(site)
        room -= 1.0
      }
    }
  }

  sites
}

// The spot that's a share of the way `along` a column, and a share of the way `down` it.
fn spot_in(panel: Panel, column: Int, along: F64, down: F64) -> Spot {
  front = blend(spot_at(panel.front[column - 1]), spot_at(panel.front[column]), along)
  back = blend(spot_at(panel.back[column - 1]), spot_at(panel.back[column]), along)
  blend(front, back, down)
}

fn blend(from: Spot, to: Spot, share: F64) -> Spot { from + (to - from) * share }

// Cells are large at the root and change toward the margin, whose y is `edge`. In a panel that's
// too narrow for them they form a ladder, whose rungs keep their spacing.
fn Habit.cell_area(self, site: Spot, edge: F64, panel_height: F64) -> F64 {
  near_root = 1.0 + 0.7 * (-site.x / 6000.0).exp()
  near_rim = 1.0 + (@rim - 1.0) * (-max(edge - site.y, 0.0) / 4500.0).exp()
  spacing = @spacing * near_root * near_rim
  (length, width) = (spacing * @stretch.sqrt(), spacing / @stretch.sqrt())
  length * min(width, max(panel_height, width / 3.0))
}
