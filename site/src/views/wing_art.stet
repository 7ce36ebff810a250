import ../rules/wing { Wing }
import ./paths

// A wing's membrane and veins, to go inside an <svg>. Its parent sets the inks, as CSS variables.
pub view WingArt(wing: Wing) {
  // The stigma goes underneath, so that its cells can be counted like the rest.
  <path class="stigma" d={paths.stigma(wing)}/>
  <path class="cells" d={paths.of_cells(wing.mesh.cells)}/>
  <path class="veins" d={paths.main_veins(wing)}/>
}
