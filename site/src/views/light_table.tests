import test_tabs { css, open_tab }
import ../helpers { closed_loops, open_paired, path_of, raise, read_corners, saved_pond }
import ../rules/geometry { Edge, sides_of }
import ../rules/pond { Pond }
import ../rules/wing { grow }

with test_tabs

// Reads a drawn loop back into its sides.
fn read_ring(path: Str) -> List<Edge> { sides_of(read_corners(path)) }

fn read_rings(path: Str) -> List<List<Edge>> {
  path[1..].split('M').list().map(ring => read_ring(ring))
}

fn rings_of(grown: wing.Wing) -> List<List<Edge>> { grown.mesh.cells.map(cell => cell.sides) }

test "the fossil is drawn from its checked mesh, with as many cells as the page says" {
  tab = open_tab("/")
  drawn = path_of(tab, ".fossil .cells")
  expect tab.texts(css(".key")) == ["Fossil, {closed_loops(drawn)} cells"]
  expect read_rings(drawn) == rings_of(grow(Pond(1).fossil))
}

test "a chosen wing is laid over the fossil, with as many cells as the page says" {
  tab = open_tab("/")
  fossil = path_of(tab, ".fossil .cells")
  tab.click("Examine Alder")
  alder = rings_of(grow(Pond(1).founders[3].origin))
  expect tab.texts(css(".living-key")) == ["Alder, {alder.size} cells"]
  expect tab.count(css(".living .cell")) == alder.size
  for i, sides in alder {
    expect read_ring(path_of(tab, ".living .cell:nth-child({i + 1})")) == sides
  }

  expect read_rings(path_of(tab, ".on-table .cells")) == alder
  expect path_of(tab, ".tracing .cells") == fossil
}

test "each card of a brood is drawn from that dragonfly's own mesh" {
  tab = open_paired()
  raise(tab)
  for i, young in saved_pond(tab).brood {
    drawn = path_of(tab, ".slide:nth-child({i + 1}) .cells")
    expect read_rings(drawn) == rings_of(grow(young.origin))
  }
}

test "the views show the wing or the slate alone, and choosing a wing always shows it" {
  tab = open_tab("/")
  expect tab.is_disabled("Overlay")
  tab.click("Examine Iris")
  tab.click("Wing")
  expect tab.count(css(".living")) == 1 and tab.count(css(".tracing")) == 0
  tab.click("Slate")
  expect tab.count(css(".living")) == 0 and tab.count(css(".fossil")) == 1
  tab.click("Examine Reed")
  expect tab.count(css(".living")) == 1 and tab.count(css(".tracing")) == 1
}

test "the living dragonfly flies on its own wing" {
  tab = open_tab("/")
  tab.click("Examine Moss")
  tab.click("Alive")
  expect path_of(tab, ".flier > g:first-child .cells") == path_of(tab, ".on-table .cells")
}

test "a wing is drawn with its outline and nine main veins, and a card with the fossil's outline" {
  tab = open_tab("/")
  outline = grow(Pond(1).fossil).mesh.outline
  lines = read_rings(path_of(tab, ".fossil .veins"))
  expect lines.size == 10 and lines[0] == outline
  expect lines[1..] == grow(Pond(1).fossil).frame.veins.map(vein => sides_of(vein))
  expect read_ring(path_of(tab, ".slide:last-child .outline")) == outline
}

// Flint's stigma takes up seven of his 719 cells.
test "the stigma isn't painted over the veins between its cells" {
  tab = open_tab("/")
  tab.click("Examine Flint")
  tab.click("Wing")
  expect tab.count(css(".living .stigma")) > 0
  expect tab.count(css(".living .cell ~ .stigma:not(.cell)")) == 0
}

// The map of regions is left out, since its borders and pointers have to lie on the wing.
test "wherever a wing is drawn, only its main veins go over its cells, so each can be counted" {
  tab = open_paired()
  raise(tab)
  tab.click(each("Overlay", "Wing", "Alive", "Slate"))
  expect tab.count(css(".glass .cells, .glass .cell")) > 0 and tab.count(css(".tray .cells")) == 8
  expect tab.count(css(".cells ~ :not(.veins), .cell ~ :not(.cell):not(.veins)")) == 0
}

test "a new slate's key counts the fossil's cells, with no blue mark" {
  tab = open_tab("/")
  for click in ["Drawer", "Next slate", "Split it"] { tab.click(click) }
  expect tab.texts(css(".key")) == ["Fossil, 453 cells"] and tab.count(css(".swatch")) == 0
}

// The tracing is the only wing that's drawn in blue, and the shed wing the only one in amber.
test "in every view, the key has both counts, and a wing's colour just if it's drawn in that" {
  tab = open_tab("/")
  tab.click("Examine Flint")
  for lens in Lens.all {
    tab.click(lens.label)
    expect tab.texts(css(".key"))
      == ["Fossil, {grow(Pond(1).fossil).cell_count()} cells", "Flint, 719 cells"]
    expect tab.count(css(".living-key .swatch")) == tab.count(css(".glass .living"))
    expect tab.count(css(".fossil-key .swatch")) == tab.count(css(".glass .tracing"))
  }
}

test "the views' buttons stay where they are as the key's marks come and go" {
  tab = open_tab("/")
  tab.resize(1024, 800)
  tab.click("Examine Flint")
  before = tab.bounding_box(css(".segmented"))
  tab.click("Slate")
  expect tab.bounding_box(css(".segmented")) == before
}
