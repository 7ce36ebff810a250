import random
import ./genes { Gene, wild_genome }
import ./samples { middling, middling_but, origin_of }
import ./traits { Youth }
import ./wing { grow }

// A rectangular region that covers the first `slices` slices.
fn block(
  slices: Int,
  from: Int,
  to: Int,
  cell_length: Size = 1000,
  cell_width: Size = 1000,
) -> Survey {
  spans = List.filled_by(slice_count, i => if i < slices {
    Span { from, to }
  } else {
    Span { from: 0, to: 0 }
  })

  Survey { spans, cell_length, cell_width }
}

expect percent(905) == "90.5%" and percent(7) == "0.7%" and percent(1000) == "100.0%"
expect Verdict { region: :tip, shape: 900, spacing: 300 }.score() == 700

test "shape is the share of ground that two regions have in common" {
  expect overlap(block(10, 0, 100), block(10, 50, 150)) == 333
  expect overlap(block(10, 0, 100), block(40, 0, 100)) == 250
  expect overlap(block(10, 0, 100), block(10, 200, 300)) == 0
}

test "spacing compares the cells' length and their width" {
  fossil = block(10, 0, 100)
  expect judge_region(:tip, block(10, 0, 100, cell_length: 900), fossil).spacing == 850
  expect judge_region(:tip, block(10, 0, 100, cell_length: 900, cell_width: 1250), fossil).spacing
    == 550
  expect judge_region(:tip, block(10, 0, 100, cell_length: 10, cell_width: 9000), fossil).spacing
    == 0
}

test "the whole is the mean of the regions" {
  verdicts = Region.all.map(region => Verdict {
    region,
    shape: 100 * Int(region),
    spacing: 100 * Int(region),
  })

  expect overall(verdicts) == 250
}

test "the fossil's own genes in its own water bring it back" (youth: Youth, seed: u32) {
  set_time_limit(120s)
  var rng = random.new(seed)
  genome = wild_genome(edit rng)
  fossil = grow(origin_of(genome, youth, seed))
  expect revival <= overall(judge(grow(origin_of(genome, youth, seed: -1)), fossil)) < 1000
}

test "each step of each gene toward the fossil's raises the likeness" {
  gene = Gene.all[each(0..8)]
  fossil = grow(origin_of(middling_but(gene, 4), seed: 9))
  scores =
    List.filled_by(5, level => overall(judge(grow(origin_of(middling_but(gene, level))), fossil)))
  expect scores.is_sorted() and scores[0] < revival
}

test "water changes the spacing, and never the shape" {
  fossil = grow(origin_of(middling(), Youth { food: 0, warmth: 0 }))
  youth = each(Youth { food: 4, warmth: 0 }, Youth { food: 0, warmth: 4 })
  verdicts = judge(grow(origin_of(middling(), youth)), fossil)
  expect verdicts.all(verdict => verdict.shape == 1000 and verdict.spacing < 800)
}
