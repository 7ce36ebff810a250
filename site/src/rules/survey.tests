import ./geometry { Point, double_area }
import ./samples { middling, middling_but, origin_of }
import ./traits { Youth }
import ./wing { grow }

test "a line's depth is read between its corners, and not past its ends" {
  line = [Point { x: 10, y: 0 }, Point { x: 20, y: 50 }]
  expect [9, 10, 14, 21].map(x => depth_at(line, x)) == [none, some(0), some(20), none]
}

test "the slices of a region add up to the area of its cells, even on the longest wing" {
  wing = grow(origin_of(middling_but(:length, 4)))
  expect wing.frame.length <= slice_count * slice_gap
  for region in Region.all {
    sliced = Survey(wing, region).spans.sum(span => span.width()) * slice_gap
    area = wing.cells_in(region).sum(cell => double_area(cell.sides)) / 2
    expect (sliced - area).abs() * 100 < area
  }
}

test "warm water makes cells longer and narrower" {
  cool = Survey(grow(origin_of(middling(), Youth { warmth: 1 })), :middle)
  warm = Survey(grow(origin_of(middling(), Youth { warmth: 3 })), :middle)
  expect warm.cell_length > cool.cell_length and warm.cell_width < cool.cell_width
}
