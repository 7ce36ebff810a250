import ../rules/mesh { Cell }
import ../rules/wing { Wing }
import ./paths

// A shed wing, with each cell drawn by itself so that it can catch the light and grow in turn.
pub view LivingWing(wing: Wing) {
  <g class="living">
    for i, cell in wing.mesh.cells key i {
      <path
        class="cell"
        class.stigma={paths.is_in_stigma(cell, wing)}
        d={paths.ring(cell.sides)}
        fill="hsl({sheen(cell)} 78% 74%)"
        style.animation-delay="{cell.hub.x / 110}ms"
      />
    }
    <path class="veins" d={paths.main_veins(wing)}/>
  </g>
}

// The hue is amber at the root, and breaks into bands of rose and green toward the tip.
fn sheen(cell: Cell) -> Int {
  (x, y) = (F64(cell.hub.x), F64(cell.hub.y))
  band = ((x + 1.6 * y) / 5200.0).sin() * x / 1100.0
  glint = (cell.hub.x + cell.hub.y) % 19
  30 + band.to_int_clamped(-60, 60) + glint
}
