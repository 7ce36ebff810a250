import ./geometry { Point, double_area }
import ./mesh { Cell }
import ./samples { middling, middling_but, origin_of }
import ./traits { Youth }
import ./wing { grow }

test "a line's depth is read between its corners, and not past its ends" {
  line = [Point { x: 10, y: 0 }, Point { x: 20, y: 50 }]
  expect [9, 10, 14, 21].map(x => depth_at(line, x)) == [none, some(0), some(20), none]
}

test "the slices of a region add up to the area of its cells, even on the longest wing" {
  wing = grow(origin_of(middling_but(:length, 4)))
  expect wing.frame.length <= slice_count * slice_gap
  for region in Region.all {
    sliced = Survey(wing, region).spans.sum(span => span.width()) * slice_gap
    area = wing.cells_in(region).sum(cell => double_area(cell.sides)) / 2
    expect (sliced - area).abs() * 100 < area
  }
}

// The greatest distance between two of a cell's corners, along one axis.
fn reach(cell: Cell, along: fn(Point) -> Int) -> Int {
  gaps = cell.sides.flat_map(a => cell.sides.map(b => along(a.to) - along(b.to)))
  gaps.max() else panic("a cell has no sides")
}

test "a region's spacing is the mean length and width of its own cells" {
  wing = grow(origin_of(middling(), Youth { warmth: 4 }))
  for region in Region.all {
    var length = 0, width = 0, count = 0
    for i, cell in wing.mesh.cells {
      if wing.regions[i] != region { continue }
      length += reach(cell, corner => corner.x)
      width += reach(cell, corner => corner.y)
      count += 1
    }

    survey = Survey(wing, region)
    expect survey.cell_length == length / count and survey.cell_width == width / count
  }
}

test "a region is measured every 0.4 mm, from where its cells begin to where they end" {
  wing = grow(origin_of(middling()))
  for region in Region.all {
    cells = wing.cells_in(region)
    for slice, span in Survey(wing, region).spans {
      if span.width() < 100 { continue }
      covered = [span.from - 20, span.from + 20, span.to - 20, span.to + 20].map(y => {
        cells.any(cell => cell.covers(Point { x: 200 + 400 * slice, y }))
      })

      expect covered == [false, true, true, false]
    }
  }
}

test "warm water makes cells longer and narrower" {
  cool = Survey(grow(origin_of(middling(), Youth { warmth: 1 })), :middle)
  warm = Survey(grow(origin_of(middling(), Youth { warmth: 3 })), :middle)
  expect warm.cell_length > cool.cell_length and warm.cell_width < cool.cell_width
}
