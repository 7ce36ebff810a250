import ./genes { wild_genome }
import ./geometry { double_area, sides_of, winding }
import ./samples { genome_of, middling, middling_but, origin_of }
import ./traits { Youth }

// Counts the holes in the net of veins by Euler's formula, without looking at the list's size.
fn holes(wing: Wing) -> Int {
  sides = wing.mesh.cells.flat_map(cell => cell.sides)
  veins = Set.of(sides.map(side => min(side, side.flipped())))
  veins.size - Set.of(sides.map(side => side.from)).size + 1
}

fn expect_whole(wing: Wing) {
  expect wing.cell_count() == holes(wing)
  expect wing.mesh.cells.sum(cell => double_area(cell.sides)) == double_area(wing.mesh.outline)
  expect Region.all.all(region => wing.count_in(region) >= 3)

  // The main veins are drawn from the frame, so they must follow the cells' borders.
  corners = Set.of(wing.mesh.cells.flat_map(cell => cell.sides.map(side => side.from)))
  expect (wing.frame.veins.flatten() + wing.frame.outline).all(point => corners.has(point))
  expect_filled_panels(wing)
}

// Each cell is in a panel of the region that it's counted in, and each panel is filled by its own
// cells, so none lies across a main vein. Welding may move a border by up to 1.5 micrometres.
fn expect_filled_panels(wing: Wing) {
  var placed = 0
  for panel in wing.frame.panels {
    border = sides_of(panel.corners())
    cells = wing.cells_in(panel.region).filter(cell => winding(border, cell.hub) != 0)
    error = cells.sum(cell => double_area(cell.sides)) - double_area(border)
    length = border.sum(side => (side.to.x - side.from.x).abs() + (side.to.y - side.from.y).abs())
    expect error.abs() <= 3 * length
    placed += cells.size
  }

  expect placed == wing.cell_count()
}

test "any wing's cells fill its area exactly, and are as many as it says" (
  youth: Youth,
  seed: Int,
) {
  set_time_limit(120s)
  var rng = random.new(seed)
  expect_whole(grow(origin_of(wild_genome(edit rng), youth, seed)))
}

test "the most extreme genes grow whole wings in the most extreme water" {
  set_time_limit(120s)
  genome = genome_of(List.filled_by(8, _ => each(0, 4)))
  youth = Youth { food: genome.level(:cells), warmth: each(0, 4) }
  expect_whole(grow(origin_of(genome, youth)))
}

test "nine meshes in ten are sound at the first try" {
  set_time_limit(120s)
  var rng = random.new(7), refused = 0
  for _ in 0..200 {
    origin = origin_of(wild_genome(edit rng), Youth { food: rng.below(5), warmth: rng.below(5) })
    if try_growing(Frame(origin.genome), Habit(origin), edit rng) is none { refused += 1 }
  }

  expect refused <= 20
}

test "twins share a frame, but each grows its own mesh" {
  (one, other) = (grow(origin_of(middling(), seed: 1)), grow(origin_of(middling(), seed: 2)))
  expect one.frame == other.frame and one.mesh != other.mesh
  expect one == grow(origin_of(middling(), seed: 1))
}

test "each step of food, and of the genes for spacing, packs in more cells" {
  step = each(0..4)
  gene = each(genes.Gene.cells, genes.Gene.rim)
  expect count(middling(), step) < count(middling(), step + 1)
  expect count(middling_but(gene, step), 2) < count(middling_but(gene, step + 1), 2)
}

fn count(genome: genes.Genome, food: Int) -> Int {
  grow(origin_of(genome, Youth { food })).cell_count()
}
