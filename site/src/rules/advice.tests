import ./samples { middling, middling_but, origin_of }
import ./traits { Youth }

fn pair(from_mother: Int, from_father: Int) -> Pair { Pair { from_mother, from_father } }

expect can_breed(pair(0, 0), pair(2, 2), 2)
expect can_breed(pair(0, 2), pair(1, 1), 4)
expect not can_breed(pair(0, 1), pair(1, 1), 4)

test "a remark says which way a trait is off, and by how much" {
  remarks = List.filled_by(
    5,
    level => remark(
      :length,
      origin_of(middling_but(:length, level)),
      origin_of(middling_but(:length, 3)),
    ),
  )
  expect remarks == ["far too short", "too short", "a little short", "matches", "a little long"]
}

test "food can make up for the gene for cell size" {
  remarks = List.filled_by(
    5,
    food => remark(
      :cells,
      origin_of(middling_but(:cells, 1), Youth { food }),
      origin_of(middling()),
    ),
  )
  expect remarks == ["too coarse", "too coarse", "a little coarse", "a little coarse", "matches"]
}

// Every level that a line from these two can show, found by breeding it for two generations.
fn levels_bred(hers: Pair, his: Pair) -> List<Int> {
  young = offspring(hers, his)
  line = young + young.flat_map(one => young.flat_map(other => offspring(one, other)))
  line.map(one => one.from_mother + one.from_father)
}

fn offspring(hers: Pair, his: Pair) -> List<Pair> {
  [hers.from_mother, hers.from_father].flat_map(egg => {
    [his.from_mother, his.from_father].map(sperm => pair(egg, sperm))
  })
}

test "a pair is warned of just the genes that its descendants could never get right" {
  var pond = Pond(each(1..=4))
  pond.toggle_parent(2 * each(0..4))
  pond.toggle_parent(2 * each(0..4) + 1)
  (some(mother), some(father)) = (pond.mother, pond.father) else panic("there's no pair")
  hopeless = Gene.all.filter(gene => {
    levels = levels_bred(mother.origin.genome.pair(gene), father.origin.genome.pair(gene))
    not levels.has(pond.fossil.genome.level(gene))
  })

  expect lacks(pond).map(lack => lack.gene) == hopeless
}

// A keeper who never bred from Iris was stuck at 80% on this slate for fifty seasons.
test "a pair that lacks a gene is sent to those who carry it" {
  var pond = Pond(4)
  expect lacks(pond).is_empty()
  pond.toggle_parent(4)
  pond.toggle_parent(7)
  expect lacks(pond).map(lack => (lack.gene, lack.carriers.map(one => one.name()).join(" ")))
    == [(:length, "Iris"), (:cells, "Willow Alder Tansy")]
  pond.toggle_parent(0)
  expect lacks(pond).all(lack => lack.gene != :length)
}
