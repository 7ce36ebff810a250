// The outline and the main veins, which come from the genes alone. They cut a wing into panels,
// which lie one behind another and are filled with cells later.
import ./genes { Gene, Genome }
import ./geometry { Point, microns_per_mm }

pub table Region | label: Str {
  leading        | "Leading edge"
  tip            | "Tip"
  outer          | "Outer field"
  middle         | "Middle field"
  inner          | "Inner field"
  heel           | "Heel"
}

// Both borders run from the root toward the tip.
pub data Panel { region: Region, front: List<Point>, back: List<Point> }

pub fn Panel.corners(self) -> List<Point> { @front + @back.reversed() }

// `margin` is the trailing half of the outline, from root to tip.
pub data Frame {
  outline: List<Point>,
  margin: List<Point>,
  veins: List<List<Point>>,
  panels: List<Panel>,
  length: Int,
}

// Every line has its corners at the same stations along the wing, so lines that meet do so exactly.
const tip_station = 80

// A line's depth behind the leading edge at each station that it reaches, in breadths of the wing.
type Line = List<F64>

// A vein leaves the root `gap` behind the one in front, unless it forks from that one, and ends on
// the trailing edge at the station `landing`. `region` is that of the panel in front of it.
data Vein { region: Region, gap: F64, landing: Int, fork: Int? = none }

fn main_veins(genome: Genome) -> List<Vein> {
  reach = genome.level(:reach)
  fork = 17 + 4 * genome.level(:fork)
  fan = genome.level(:fork)
  [
    Vein { region: :leading, gap: 0.062, landing: 79 },
    Vein { region: :leading, gap: 0.05, landing: 74 },
    Vein { region: :tip, gap: 0.03, landing: 56 + 2 * fan, fork },
    Vein { region: :outer, gap: 0.04, landing: 53 + 2 * fan },
    Vein { region: :outer, gap: 0.035, landing: 37 + 2 * reach, fork: fork / 2 },
    Vein { region: :middle, gap: 0.045, landing: 35 + 2 * reach },
    Vein { region: :middle, gap: 0.07, landing: 23 + 2 * reach },
    Vein { region: :inner, gap: 0.045, landing: 21 + 2 * reach },
    Vein { region: :inner, gap: 0.05, landing: 11 + reach },
  ]
}

pub fn Frame.new(genome: Genome) -> Frame {
  leading = List.filled_by(tip_station + 1, station => leading_depth(along(station)))
  trailing = List.filled_by(tip_station + 1, station => trailing_depth(along(station), genome))
  margin = place(trailing, genome)

  var veins = List<List<Point>>(), panels = List<Panel>()
  var front = place(leading, genome)

  // The veins droop less than the leading edge does, or the first would pinch a sliver off the tip.
  var course = List.filled_by(tip_station + 1, station => 0.6 * tip_depth * along(station).powi(11))
  for vein in main_veins(genome) {
    next = course_behind(course, vein, trailing[vein.landing], genome)
    back = place(forked(next, course, vein), genome)
    panels.push(panel_between(vein.region, front, back, margin))
    veins.push(back[(vein.fork else 0)..].list())
    course = next
    front = back
  }

  panels.push(panel_between(:heel, front, margin[..1], margin))
  outline = place(leading, genome) + margin.reversed()
  Frame { outline, margin, veins, panels, length: margin[tip_station].x }
}

// How far along the wing a station is, from 0 to 1. They crowd toward the tip, where it curves
// most.
fn along(station: Int) -> F64 { (90.0 * F64(station) / F64(tip_station)).to_radians().sin() }

fn mix(from: F64, to: F64, share: F64) -> F64 { from + (to - from) * share }

fn expressed(genome: Genome, gene: Gene, least: F64, most: F64) -> F64 {
  mix(least, most, F64(genome.level(gene)) / 4.0)
}

const tip_depth = 0.24
const root_depth = 0.52

fn leading_depth(share: F64) -> F64 { mix(tip_depth, 0.0, (1.0 - share.powi(11)).sqrt()) }

fn trailing_depth(share: F64, genome: Genome) -> F64 {
  swell = 1.0 - (-(share / expressed(genome, :heel, 0.3, 0.07)).pow(1.4)).exp()
  rounding = (1.0 - share.pow(expressed(genome, :heel, 4.0, 2.0))).sqrt()
  mix(tip_depth, mix(root_depth, 1.0, swell), rounding)
}

// Each vein is laid a positive gap behind the one in front, so that no two can cross.
fn course_behind(front: Line, vein: Vein, landing_depth: F64, genome: Genome) -> Line {
  last_gap = landing_depth - front[vein.landing]
  bend =
    expressed(genome, :arch, 1.2, 2.7) + expressed(genome, :arch, 1.2, 3.6) * along(vein.landing)
  List.filled_by(vein.landing + 1, station => {
    share = along(station) / along(vein.landing)
    front[station] + mix(vein.gap, last_gap, share.pow(bend))
  })
}

// A vein that forks runs with its stem as far as the fork, and then eases over to its own course.
fn forked(course: Line, stem: Line, vein: Vein) -> Line {
  fork = vein.fork else return course
  List.filled_by(course.size, station => {
    opening = 1.0 - (-F64(max(station - fork, 0)) / 2.5).exp()
    if station == vein.landing {
      course[station]
    } else {
      mix(stem[station], course[station], opening)
    }
  })
}

// Scales a line to the size of the wing, which is drawn in a little at its root.
fn place(line: Line, genome: Genome) -> List<Point> {
  length = expressed(genome, :length, 42.0, 52.0) * microns_per_mm
  breadth = expressed(genome, :breadth, 13.0, 17.0) * microns_per_mm
  List.filled_by(line.size, station => {
    depth = mix(line[station], 0.16, 0.44 * (-along(station) / 0.09).exp())
    Point.nearest(along(station) * length, depth * breadth)
  })
}

// Past the place where the back vein lands, the panel's back border is the wing's own margin.
fn panel_between(region: Region, front: [Point], back: [Point], margin: [Point]) -> Panel {
  start = max(front.common_prefix(back).size - 1, 0)
  Panel { region, front: front[start..], back: back[start..] + margin[back.size..front.size] }
}
