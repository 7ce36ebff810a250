// A whole wing, grown from its origin. The same origin always gives the same wing.
import random { Rng }
import ./frame { Frame, Region }
import ./geometry { Edge, sides_of }
import ./growth { Habit, grow_cells, middle_of }
import ./mesh { Cell, Mesh }
import ./traits { Origin }
import ./weld { weld }

// `regions` says where each of the mesh's cells is.
pub type Wing {
  pub readonly frame: Frame,
  pub readonly mesh: Mesh,
  pub readonly regions: List<Region>,
}
  claim @regions.size == @mesh.cells.size

// Now and then a cell comes out too pinched to pass the check, and the mesh is grown again.
const most_tries = 40

pub fn grow(origin: Origin) -> Wing {
  frame = Frame(origin.genome)
  var rng = random.new(origin.seed)
  for _ in 0..most_tries {
    if try_growing(frame, Habit(origin), edit rng) is some(wing) { return wing }
  }

  panic("no sound mesh would grow")
}

fn try_growing(frame: Frame, habit: Habit, edit rng: Rng) -> Wing? {
  var loops = List<List<Edge>>(), regions = List<Region>()
  for panel in frame.panels {
    loops.append(grow_cells(panel, frame.margin, habit, edit rng))
    regions.grow_to(loops.size, panel.region)
  }

  // The air round the wing is welded like one more cell, so it runs the other way.
  loops.push(sides_of(frame.outline.reversed()))
  var welded = weld(loops)
  outline = welded.remove(regions.size).reversed().map(side => side.flipped())
  cells = welded.map(sides => Cell { sides, hub: middle_of(sides) })
  Wing { frame, mesh: try Mesh.checked(outline, cells), regions }
}

pub fn Wing.cell_count(self) -> Int {
  // The counts of the six regions add up to this one.
  claim result
    == @count_in(:leading)
      + @count_in(:tip)
      + @count_in(:outer)
      + @count_in(:middle)
      + @count_in(:inner)
      + @count_in(:heel)

  @mesh.cells.size
}

pub fn Wing.count_in(self, region: Region) -> Int { @regions.count(other => other == region) }

pub fn Wing.cells_in(self, region: Region) -> List<Cell> {
  claim result.size == @count_in(region)

  var cells = List<Cell>()
  for i, cell in @mesh.cells {
    if @regions[i] == region { cells.push(cell) }
  }

  cells
}
