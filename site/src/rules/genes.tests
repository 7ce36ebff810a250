import random

fn uniform(from_mother: Allele, from_father: Allele) -> Genome {
  Genome { pairs: List.filled(gene_count, Pair { from_mother, from_father }) }
}

expect Gene.all.size == gene_count
expect uniform(1, 2).level(:arch) == 3
expect uniform(0, 1).distance(uniform(2, 2)) == 24
expect uniform(0, 2).is_drawn_from([uniform(0, 0), uniform(1, 2)])
expect not uniform(0, 2).is_drawn_from([uniform(0, 0), uniform(1, 1)])

test "two true-breeding parents have young halfway between them" (seed: u32) {
  var rng = random.new(seed)
  expect cross(uniform(0, 0), uniform(2, 2), edit rng) == uniform(0, 2)
}

test "two hybrids have young in Mendel's proportions, gene by gene" {
  var rng = random.new(1)
  young = List.filled_by(1600, _ => cross(uniform(0, 2), uniform(0, 2), edit rng))
  expect 350 < young.count(child => child.level(:length) == 0) < 450
  expect 740 < young.count(child => child.level(:length) == 2) < 860
  expect 70 < young.count(child => child.level(:length) == 4 and child.level(:rim) == 4) < 130
}
