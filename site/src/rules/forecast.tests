import json
import random
import ../helpers { first_release }
import ./advice { remark }
import ./genes { Gene, Pair, cross }
import ./samples { middling, origin_of }

pub fn pairing_of(pond: Pond) -> Pairing { chosen_pairing(pond) else panic("a parent is missing") }

pub fn cress_and_moss() -> Pond {
  var pond = Pond(4)
  pond.toggle_parent(4)
  pond.toggle_parent(7)
  pond
}

pub fn fern_and_rowan() -> Pond { json.decode<Pond>(first_release) }

// Each trait's under, match and over, as three digits.
fn all_odds(pairing: Pairing, water: Youth = Youth {}) -> Text {
  Trait.all
    .map(of => {
      odds = pairing.odds(of, water)
      "{odds.under}{odds.matching}{odds.over}"
    })
    .join(" ")
}

test "the odds of two real pairs" {
  expect all_odds(pairing_of(cress_and_moss())) == "400 112 400 112 040 004 400 400 400"
  expect all_odds(pairing_of(fern_and_rowan())) == "013 400 022 310 004 121 013 220 040"
}

test "food moves the odds for cells, and warmth those for grain" {
  pairing = pairing_of(fern_and_rowan())
  expect all_odds(pairing, Youth { food: 0, warmth: 1 }) == "013 400 022 310 004 121 121 220 400"
  expect all_odds(pairing, Youth { food: 1, warmth: 3 }) == "013 400 022 310 004 121 103 220 004"
  expect all_odds(pairing, Youth { food: 3 }) == "013 400 022 310 004 121 004 220 040"
}

// Between them, these four have every way of getting any one gene.
pub fn four_young(mother: Genome, father: Genome) -> List<Genome> {
  List.filled_by(4, way => Genome {
    pairs: List.filled_by(8, i => Pair {
      from_mother: if way < 2 { mother.pairs[i].from_mother } else { mother.pairs[i].from_father },
      from_father: if way % 2 == 0 {
        father.pairs[i].from_mother
      } else {
        father.pairs[i].from_father
      },
    }),
  })
}

test "the odds count what the notes would say of each young" (pairing: Pairing, water: Youth) {
  for of in Trait.all {
    notes = four_young(pairing.mother, pairing.father)
      .map(young => remark(of, origin_of(young, water), pairing.fossil))
    expect pairing.odds(of, water) == Odds {
      under: notes.count(note => note.ends_with(of.less)),
      matching: notes.count(note => note == "matches"),
      over: notes.count(note => note.ends_with(of.more)),
    }
  }
}

// Whether `seen` out of `tries` is within four standard deviations of `chance`. That's exact for
// what's certain or impossible.
fn is_as_expected(seen: Int, tries: Int, chance: F64) -> Bool {
  (F64(seen) - F64(tries) * chance).abs() <= 4.0 * (F64(tries) * chance * (1.0 - chance)).sqrt()
}

test "the broods that a pond raises come out as forecast" {
  set_time_limit(120s)
  var pond = fern_and_rowan(), young = List<Origin>()
  pond.set_water(Youth { food: 0, warmth: 3 })
  pairing = pairing_of(pond)
  for seed in 0..25 {
    pond.breed(seed)
    young += pond.brood.map(one => one.origin)
  }

  for of in Trait.all {
    (odds, goal) = (pairing.odds(of, pond.water), pond.fossil.strength(of))
    for (seen, in_four) in [
      (young.count(one => one.strength(of) < goal), odds.under),
      (young.count(one => one.strength(of) == goal), odds.matching),
      (young.count(one => one.strength(of) > goal), odds.over),
    ] {
      expect is_as_expected(seen, young.size, F64(in_four) / 4.0)
    }
  }
}

pub fn fossils_own(fossil: Origin) -> Pairing {
  Pairing { mother: fossil.genome, father: fossil.genome, fossil }
}

// Slate 2's fossil, but for a middling copy of length in each parent, a middling copy of fork in
// the mother, and an open copy of rim in the father.
pub fn nearly_the_fossils_own() -> Pairing {
  var pairing = fossils_own(Pond(2).fossil)
  pairing.mother.pairs[Int(Gene.length)].from_mother = 1
  pairing.father.pairs[Int(Gene.length)].from_father = 1
  pairing.mother.pairs[Int(Gene.fork)].from_father = 1
  pairing.father.pairs[Int(Gene.rim)].from_mother = 0
  pairing
}

test "a twin's chance is that of every trait matching at once" {
  expect fossils_own(Pond(2).fossil).twin_rarity(Youth {}) == 1
  expect fossils_own(Pond(2).fossil).twin_rarity(Youth { warmth: 3 }) is none
  expect nearly_the_fossils_own().twin_rarity(Youth {}) == 16
  expect pairing_of(cress_and_moss()).twin_rarity(Youth {}) is none
}

test "the rarest twin needs the right copy of every gene from both parents" {
  hybrid = Genome { pairs: List.filled(8, Pair { from_mother: 0, from_father: 1 }) }
  pairing = Pairing { mother: hybrid, father: hybrid, fossil: origin_of(middling()) }
  expect pairing.twin_rarity(Youth {}) == 65_536
}

test "twins are bred as often as forecast" {
  pairing = nearly_the_fossils_own()
  var rng = random.new(1)
  twins = List.filled_by(
    2000,
    _ => List
      .filled_by(brood_size, _ => {
        origin_of(cross(pairing.mother, pairing.father, edit rng)).is_twin_of(pairing.fossil)
      })
      .count(is_twin => is_twin),
  )
  expect is_as_expected(twins.sum(), 2000 * brood_size, 1.0 / 16.0)
  expect is_as_expected(twins.count(in_brood => in_brood > 0), 2000, 0.403)
}

// These were worked out with exact fractions, for each rarity that a twin can have.
expect List.filled_by(17, doublings => chance_in_brood(1 << doublings))
  == [1000, 996, 899, 656, 403, 224, 118, 60, 30, 15, 7, 3, 1, 0, 0, 0, 0]
