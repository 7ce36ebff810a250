import ../rules/wing { Wing }
import ./paths

// A wing's membrane and veins, to go inside an <svg>. Its parent sets the inks, as CSS variables.
pub view WingArt(wing: Wing) {
  <path class="cells" d={paths.of_cells(wing.mesh.cells)}/>
  <path class="stigma" d={paths.stigma(wing)}/>
  <path class="veins" d={paths.main_veins(wing)}/>
}
