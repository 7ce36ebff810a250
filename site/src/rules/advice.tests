import json
import ./forecast { cress_and_moss, fern_and_rowan, four_young, pairing_of }
import ./genes { Genome, Pair }
import ./samples { middling, middling_but, origin_of }

fn pair(from_mother: Int, from_father: Int) -> Pair { Pair { from_mother, from_father } }

test "a remark says which way a trait is off, and by how much" {
  remarks = List.filled_by(
    5,
    level => remark(
      :length,
      origin_of(middling_but(:length, level)),
      origin_of(middling_but(:length, 3)),
    ),
  )
  expect remarks == ["far too short", "too short", "a little short", "matches", "a little long"]
}

test "food can make up for the gene for cell size" {
  remarks = List.filled_by(
    5,
    food => remark(
      :cells,
      origin_of(middling_but(:cells, 1), Youth { food }),
      origin_of(middling()),
    ),
  )
  expect remarks == ["too coarse", "too coarse", "a little coarse", "a little coarse", "matches"]
}

fn obstacles(pond: Pond, water: Youth = Youth {}) -> List<(Trait, Obstacle)> {
  Trait.all.filter_map(of => (of, try obstacle(of, pairing_of(pond), water)))
}

// A keeper who never bred from Iris was stuck at 80% on this slate for fifty seasons.
test "a trait that no young could match gets the first reason that's true" {
  var pond = cress_and_moss()
  expect obstacles(pond) == [
    (:length, :out_of_reach),
    (:heel, :later_brood),
    (:arch, :later_brood),
    (:cells, :out_of_reach),
    (:rim, :later_brood),
    (:grain, :water(:warmth(4))),
  ]

  expect obstacle(:grain, pairing_of(pond), Youth { warmth: 4 }) is none
  pond.toggle_parent(0)
  expect obstacle(:length, pairing_of(pond), Youth {}) == :later_brood
}

test "the food that's offered has the best odds, and isn't just the nearest with a chance" {
  pond = fern_and_rowan()
  expect obstacles(pond) == [(:breadth, :later_brood), (:reach, :later_brood)]
  expect obstacle(:cells, pairing_of(pond), Youth { food: each(1, 3) }) == :water(:food(0))
}

// The fossil is middling, and grew up on fair food.
fn with_cells(hers: Pair, his: Pair) -> Pairing {
  var pairing = Pairing { mother: middling(), father: middling(), fossil: origin_of(middling()) }
  pairing.mother.pairs[Int(Gene.cells)] = hers
  pairing.father.pairs[Int(Gene.cells)] = his
  pairing
}

// Half of these young match on scarce food, and the other half on teeming.
expect obstacle(:cells, with_cells(pair(0, 2), pair(1, 1)), Youth { food: 3 }) == :water(:food(0))

// Here it's a quarter on fair food, and half on teeming.
expect obstacle(:cells, with_cells(pair(0, 1), pair(0, 1)), Youth { food: 1 }) == :water(:food(4))

// Food is worth one step of the gene either way, so it's no help to young who are two steps off.
expect obstacle(:cells, with_cells(pair(0, 0), pair(0, 0)), Youth {}) == :out_of_reach

fn matches_among(genomes: [Genome], of: Trait, water: Youth, fossil: Origin) -> Int {
  genomes.count(genome => remark(of, origin_of(genome, water), fossil) == "matches")
}

// This breeds two generations in all 25 waters, and reads their notes.
fn obstacle_by_breeding(of: Trait, pairing: Pairing, water: Youth) -> Obstacle? {
  young = four_young(pairing.mother, pairing.father)
  if matches_among(young, of, water, pairing.fossil) > 0 { return none }

  waters = List.filled_by(25, i => Youth { food: i / 5, warmth: i % 5 })
  ranked = waters
    .filter(other => other.food == water.food or other.warmth == water.warmth)
    .sorted_by(other => -matches_among(young, of, other, pairing.fossil))
  if waters.any(other => matches_among(young, of, other, pairing.fossil) > 0) {
    return :water(
      if ranked[0].food != water.food { :food(ranked[0].food) } else { :warmth(ranked[0].warmth) }
    )
  }

  grandchildren = young.flat_map(one => young.flat_map(other => four_young(one, other)))
  if waters.any(other => matches_among(grandchildren, of, other, pairing.fossil) > 0) {
    :later_brood
  } else {
    :out_of_reach
  }
}

fn expect_reasons_as_bred(pairing: Pairing, water: Youth) {
  for of in Trait.all {
    expect obstacle(of, pairing, water) == obstacle_by_breeding(of, pairing, water)
  }
}

test "each reason agrees with breeding the pair" (pairing: Pairing, water: Youth) {
  set_time_limit(120s)
  expect_reasons_as_bred(pairing, water)
}

test "each reason agrees with breeding, for every pair in the first four starting ponds" {
  var pond = Pond(each(1..=4))
  pond.toggle_parent(2 * each(0..4))
  pond.toggle_parent(2 * each(0..4) + 1)
  expect_reasons_as_bred(pairing_of(pond), pond.water)
}

fn carriers(pond: Pond, gene: Gene) -> Text {
  best_carriers(pond, gene).map(one => "{one.name()} {one.likeness}").join(", ")
}

test "the best three carriers are named, or as many as there are, from the whole pond" {
  expect carriers(Pond(4), :length) == "Iris 445"
  expect carriers(Pond(4), :cells) == "Willow 359, Alder 267, Tansy 257"
  expect carriers(fern_and_rowan(), :reach) == "Bryony 638, Pike 604, Beck 599"
  expect carriers(fern_and_rowan(), :breadth) == "Clover 666, Bryony 638, Pearl 621"
}

test "a carrier with several cards is named once, and the elder goes first on a tie" {
  var pond = fern_and_rowan()
  _ = pond.toggle_kept(28)
  pond.toggle_parent(28)

  // Bryony, who's now pinned and the mother, ties with Beck, who's older, and Pike, who's younger.
  tied = json.encode(pond)
    .replace(`"likeness":604`, `"likeness":638`)
    .replace(`"likeness":599`, `"likeness":638`)
  expect carriers(json.decode<Pond>(tied), :reach) == "Beck 638, Bryony 638, Pike 638"
}
