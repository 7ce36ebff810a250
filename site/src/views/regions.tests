import test_tabs { BrowserTab, css }
import ../helpers { open_pond, path_of, read_corners }
import ../rules/genes { Genome }
import ../rules/geometry { Edge, sides_of, turn, winding }
import ../rules/pond { Pond }
import ../rules/wing { grow }

with test_tabs

fn open_regions(slate: Int, name: Str) -> BrowserTab {
  tab = open_pond(Pond(slate))
  tab.click("Examine {name}")
  tab.click("Regions")
  tab
}

test "Cress's regions have borders, which four of her nine main veins aren't" {
  tab = open_regions(4, "Cress")
  expect tab.texts(css(".tag .figure"))[1..4] == ["30.6%", "46.9%", "49.7%"]

  // One more line is her outline.
  expect path_of(tab, ".borders").bytes.count(letter => letter == 'M') == 1 + 5
}

test "on a phone, Cress's six labels are large enough to read" {
  tab = open_regions(4, "Cress")
  tab.resize(390, 800)
  figures = tab.bounding_boxes(css(".tag .figure"))
  expect figures.size == 6 and figures.all(figure => figure.height >= 11.0)
  expect tab.texts(css(".key")) == ["Fossil, 804 cells", "Cress, 386 cells"]
}

// Reads a path back into its straight pieces.
fn read_lines(path: Str) -> List<Edge> {
  path[1..].split('M').list().flat_map(line => {
    corners = read_corners(line)
    if line.ends_with("Z") { return sides_of(corners) }
    List.filled_by(corners.size - 1, i => Edge { from: corners[i], to: corners[i + 1] })
  })
}

fn length(edge: Edge) -> F64 {
  F64(edge.to.x - edge.from.x).hypot(F64(edge.to.y - edge.from.y))
}

// Whether the middle of the side is within a hundredth of a millimetre of the line.
fn lies_on(side: Edge, line: Edge) -> Bool {
  middle = Point { x: (side.from.x + side.to.x) / 2, y: (side.from.y + side.to.y) / 2 }
  min(line.from.x, line.to.x) - 10 <= middle.x <= max(line.from.x, line.to.x) + 10
    and min(line.from.y, line.to.y) - 10 <= middle.y <= max(line.from.y, line.to.y) + 10
    and F64(turn(line.from, line.to, middle).abs()) <= 10.0 * length(line)
}

test "a border runs along a cell's side just where its region ends" {
  set_time_limit(120s)
  (slate, id) = each((4, 4), (4, 3), (1, 5), (56, 0), (156, 7))
  one = Pond(slate).founders[id]
  living = grow(one.origin)
  borders = read_lines(path_of(open_regions(slate, one.name()), ".borders"))
  for region in Region.all {
    sides = Set.of(living.cells_in(region).flat_map(cell => cell.sides))

    // A very short side that ends on a border can't be told from one that runs along it.
    for side in sides {
      if length(side) < 200.0 { continue }
      expect borders.any(line => lies_on(side, line)) == not sides.has(side.flipped())
    }
  }
}

test "on any screen, each label has type of 11 pixels or more, and nothing covers or cuts it" {
  set_time_limit(120s)
  tab = open_regions(4, each("Cress", "Alder", "Moss"))
  for width in [320, 360, 390, 600, 768, 940, 1280, 1920] {
    tab.resize(width, 800)

    // A label's lines are just as high as its type.
    expect tab.bounding_boxes(css(".tag > *")).count(words => words.height >= 11.0) == 12
    (glass, labels) = (tab.bounding_box(css(".glass")), tab.bounding_boxes(css(".tag")))
    buttons = tab.bounding_boxes(css(".glass button"))
    expect labels.size == 6 and buttons.size == 3
    for i, label in labels {
      expect not (labels[..i] + buttons).any(other => other.overlaps(label))
      expect glass.x <= label.x and label.x + label.width <= glass.x + glass.width
      expect glass.y <= label.y and label.y + label.height <= glass.y + glass.height
    }
  }
}

test "whatever the genes, each dot is in its own region" (genome: Genome) {
  laid_out = Frame(genome)
  for region in Region.all {
    dot = dot_place(laid_out, region)
    under = laid_out.panels.filter(panel => winding(sides_of(panel.corners()), dot) != 0)
    expect under.map(panel => panel.region) == [region]
  }
}

test "each label names its region, and lies on the end of the pointer to that region's dot" {
  tab = open_regions(4, "Cress")
  expect tab.texts(css(".tag > :first-child")) == tab.texts(css(".regions h3"))
  tab.resize(390, 800)
  (labels, dots) = (tab.bounding_boxes(css(".tag")), tab.bounding_boxes(css(".dot")))
  for i, pointer in tab.bounding_boxes(css(".pointer")) {
    expect labels.find_where(label => label.overlaps(pointer)) == i and dots[i].overlaps(pointer)
  }
}
