// Turns a wing into the text of SVG paths, in micrometres.
import ../rules/geometry { Edge, Point, depth_at }
import ../rules/mesh { Cell }
import ../rules/wing { Wing }

pub fn line(points: [Point]) -> Text { "M" + points.map(point => "{point.x},{point.y}").join(" ") }

pub fn ring(sides: [Edge]) -> Text { line(sides.map(side => side.from)) + "Z" }

pub fn of_cells(cells: [Cell]) -> Text { cells.map(cell => ring(cell.sides)).join("") }

pub fn main_veins(wing: Wing) -> Text {
  ring(wing.mesh.outline) + wing.frame.veins.map(vein => line(vein)).join("")
}

// The outline, and just those main veins that have a different region on each side.
pub fn region_borders(wing: Wing) -> Text {
  panels = wing.frame.panels
  var borders = ring(wing.mesh.outline)
  for i in 1..panels.size {
    if panels[i].region != panels[i - 1].region { borders.add(line(panels[i].front)) }
  }

  borders
}

// The stigma is the dark patch that every dragonfly has on its leading edge, near the tip.
pub fn is_in_stigma(cell: Cell, wing: Wing) -> Bool {
  is_near_tip = 79 <= 100 * cell.hub.x / wing.frame.length < 88
  is_near_tip and depth_at(wing.frame.veins[0], cell.hub.x) is some(vein) and cell.hub.y < vein
}

pub fn stigma(wing: Wing) -> Text {
  of_cells(wing.mesh.cells.filter(cell => is_in_stigma(cell, wing)))
}
