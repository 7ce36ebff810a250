import ./geometry { double_area, sides_of }
import ./samples { genome_of, middling, middling_but }

fn is_open(panel: Panel) -> Bool {
  panel.front.size == panel.back.size
    and every i in 1..panel.front.size - 1 { panel.front[i].y < panel.back[i].y }
}

// Length and breadth only scale a frame, so the smallest wing is the tightest case of each shape.
test "in every shape of frame, the main veins never cross and the panels add up to the wing" {
  frame = Frame(genome_of([0, 0, each(0..5), each(0..5), each(0..5), each(0..5), 2, 2]))
  expect frame.panels.all(is_open)
  expect frame.panels.sum(panel => double_area(sides_of(panel.corners())))
    == double_area(sides_of(frame.outline))
}

test "a wing is from 42 to 52 mm long" {
  expect Frame(middling_but(:length, 0)).length == 42_000
  expect Frame(middling()).length == 47_000
  expect Frame(middling_but(:length, 4)).length == 52_000
}

test "the genes for veins move them within the same outline" {
  changed = Frame(middling_but(each(Gene.fork, Gene.reach, Gene.arch), 3))
  expect changed.outline == Frame(middling()).outline
  expect changed.veins != Frame(middling()).veins
}
