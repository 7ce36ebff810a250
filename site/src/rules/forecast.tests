import json
import ../helpers { first_release }
import ./advice { remark }
import ./genes { Pair }
import ./samples { origin_of }

fn pairing_of(pond: Pond) -> Pairing { chosen_pairing(pond) else panic("a parent is missing") }

fn cress_and_moss() -> Pond {
  var pond = Pond(4)
  pond.toggle_parent(4)
  pond.toggle_parent(7)
  pond
}

fn fern_and_rowan() -> Pond { json.decode<Pond>(first_release) }

// Each trait's under, match and over, as three digits.
fn all_odds(pairing: Pairing, water: Youth = Youth {}) -> Text {
  Trait.all
    .map(of => {
      odds = pairing.odds(of, water)
      "{odds.under}{odds.matching}{odds.over}"
    })
    .join(" ")
}

test "the odds of two real pairs" {
  expect all_odds(pairing_of(cress_and_moss())) == "400 112 400 112 040 004 400 400 400"
  expect all_odds(pairing_of(fern_and_rowan())) == "013 400 022 310 004 121 013 220 040"
}

test "food moves the odds for cells, and warmth those for grain" {
  pairing = pairing_of(fern_and_rowan())
  expect all_odds(pairing, Youth { food: 0, warmth: 1 }) == "013 400 022 310 004 121 121 220 400"
  expect all_odds(pairing, Youth { food: 1, warmth: 3 }) == "013 400 022 310 004 121 103 220 004"
  expect all_odds(pairing, Youth { food: 3 }) == "013 400 022 310 004 121 004 220 040"
}

// Between them, these four have every way of getting any one gene.
fn four_young(mother: Genome, father: Genome) -> List<Genome> {
  List.filled_by(4, way => Genome {
    pairs: List.filled_by(8, i => Pair {
      from_mother: if way < 2 { mother.pairs[i].from_mother } else { mother.pairs[i].from_father },
      from_father: if way % 2 == 0 {
        father.pairs[i].from_mother
      } else {
        father.pairs[i].from_father
      },
    }),
  })
}

test "the odds count what the notes would say of each young" (pairing: Pairing, water: Youth) {
  for of in Trait.all {
    notes = four_young(pairing.mother, pairing.father)
      .map(young => remark(of, origin_of(young, water), pairing.fossil))
    expect pairing.odds(of, water) == Odds {
      under: notes.count(note => note.ends_with(of.less)),
      matching: notes.count(note => note == "matches"),
      over: notes.count(note => note.ends_with(of.more)),
    }
  }
}

// Whether `seen` out of `tries` is within four standard deviations of `chance`. That's exact for
// what's certain or impossible.
fn is_as_expected(seen: Int, tries: Int, chance: F64) -> Bool {
  (F64(seen) - F64(tries) * chance).abs() <= 4.0 * (F64(tries) * chance * (1.0 - chance)).sqrt()
}

test "the broods that a pond raises come out as forecast" {
  set_time_limit(120s)
  var pond = fern_and_rowan(), young = List<Origin>()
  pond.set_water(Youth { food: 0, warmth: 3 })
  pairing = pairing_of(pond)
  for seed in 0..25 {
    pond.breed(seed)
    young += pond.brood.map(one => one.origin)
  }

  for of in Trait.all {
    (odds, goal) = (pairing.odds(of, pond.water), pond.fossil.strength(of))
    for (seen, in_four) in [
      (young.count(one => one.strength(of) < goal), odds.under),
      (young.count(one => one.strength(of) == goal), odds.matching),
      (young.count(one => one.strength(of) > goal), odds.over),
    ] {
      expect is_as_expected(seen, young.size, F64(in_four) / 4.0)
    }
  }
}
