// What the keeper notices: how a wing differs from the fossil, and what stands in a pair's way.
import ./dragonfly { Dragonfly }
import ./forecast { Pairing }
import ./genes { Gene }
import ./pond { Pond }
import ./traits { Origin, Setting, Step, Trait, Youth }

// How many steps a trait is above the fossil's. Half a step of cell size, from food, counts as one.
pub fn excess(of: Trait, living: Origin, fossil: Origin) -> Int {
  // So a wing is said to match in every trait just when it's the fossil's twin.
  claim (result == 0) == (living.strength(of) == fossil.strength(of))
  claim (result < 0) == (living.strength(of) < fossil.strength(of))

  difference = living.strength(of) - fossil.strength(of)
  if of == :cells { difference / 2 + difference % 2 } else { difference }
}

pub fn remark(of: Trait, living: Origin, fossil: Origin) -> Text {
  steps = excess(of, living, fossil)
  word = if steps < 0 { of.less } else { of.more }
  match steps.abs() {
    0 => "matches"
    1 => "a little {word}"
    2 => "too {word}"
    else => "far too {word}"
  }
}

// Why no young of the next brood could match a trait.
pub type Obstacle = water(Setting) | later_brood | out_of_reach

const every_step: List<Step> = [0, 1, 2, 3, 4]

// This is none if some young could match.
pub fn obstacle(of: Trait, pairing: Pairing, water: Youth) -> Obstacle? {
  spec has_chance = pairing.odds(of, water).matching > 0
  spec water_helps = any other: Youth { pairing.odds(of, other).matching > 0 }
  claim (result is none) == has_chance
  claim (result is some(:water(_))) == (not has_chance and water_helps)
  claim (result == :later_brood) == (not water_helps and is_in_reach(of, pairing))
  claim (result == :out_of_reach) == not is_in_reach(of, pairing)

  // No water has better odds than the one that's offered, and none that's lower has as good.
  claim if result is some(:water(setting)) {
    offered = pairing.odds(of, water.adjusted(setting)).matching
    every other: Youth {
      is_lower = match setting {
        :food(food) => other.food < food
        :warmth(warmth) => other.warmth < warmth
      }

      odds = pairing.odds(of, other).matching
      if is_lower { odds < offered } else { odds <= offered }
    }
  }

  if pairing.odds(of, water).matching > 0 { return none }

  var best: Setting? = none, best_odds = 0
  for step in every_step {
    setting: Setting = if of == :grain { :warmth(step) } else { :food(step) }
    matching = pairing.odds(of, water.adjusted(setting)).matching
    if matching > best_odds { (best, best_odds) = (setting, matching) }
  }

  if best is some(setting) { return :water(setting) }
  if is_in_reach(of, pairing) { :later_brood } else { :out_of_reach }
}

// Whether some descendant of just these two could match the trait, in some water. A grandchild can
// have any two of the pair's four copies of a gene, or one of them twice.
pub fn is_in_reach(of: Trait, pairing: Pairing) -> Bool {
  gene = of.gene else return true
  (hers, his) = (pairing.mother.pair(gene), pairing.father.pair(gene))
  copies = [hers.from_mother, hers.from_father, his.from_mother, his.from_father]
  goal = pairing.fossil.strength(of)
  every_step.any(food => {
    copies.any(one => copies.any(other => Youth { food }.strength(gene, one + other) == goal))
  })
}

// The three best-scoring dragonflies that have a copy of the fossil's form of a gene.
pub fn best_carriers(pond: Pond, gene: Gene) -> List<Dragonfly> {
  // There's always someone to turn to.
  claim 1 <= result.size <= 3
  claim every one in result { pond.alive().has(one) and is_carrier(one, gene, pond.fossil) }
  claim every later in 0..result.size {
    every earlier in 0..later { ranks_before(result[earlier], result[later]) }
  }

  // A carrier is only left out for three who rank before it.
  claim every one in pond.alive() {
    if is_carrier(one, gene, pond.fossil) and not result.has(one) {
      result.size == 3 and ranks_before(result[2], one)
    }
  }

  form = pond.fossil.genome.pair(gene).from_mother
  var carriers = List<Dragonfly>()
  everyone = pond.everyone()
  for at, one in everyone {
    invariant every other in carriers {
      everyone.has(other) and is_carrier(other, gene, pond.fossil)
    }

    invariant every other in everyone[..at] {
      carriers.has(other) or not is_carrier(other, gene, pond.fossil)
    }

    invariant every later in 0..carriers.size {
      every earlier in 0..later { carriers[earlier] != carriers[later] }
    }

    if one.origin.genome.pair(gene).has(form) { carriers.push_unique(one) }
  }

  prove pond.founders.any(one => is_carrier(one, gene, pond.fossil))
  carriers.sort_by(one => (-one.likeness, one.id))
  prove every later in 0..carriers.size {
    every earlier in 0..later { ranks_before(carriers[earlier], carriers[later]) }
  }

  carriers.truncate(3)
  carriers
}

spec fn is_carrier(one: Dragonfly, gene: Gene, fossil: Origin) -> Bool {
  one.origin.genome.pair(gene).has(fossil.genome.pair(gene).from_mother)
}

spec fn ranks_before(one: Dragonfly, other: Dragonfly) -> Bool {
  one.likeness > other.likeness or (one.likeness == other.likeness and one.id < other.id)
}

// How many traits would be in reach if this one were paired with the chosen parent of the other
// sex.
pub fn traits_in_reach(pond: Pond, one: Dragonfly) -> Int? {
  (mother, father) = match one.sex() {
    :female => (one, try pond.father)
    :male => (try pond.mother, one)
  }

  pairing = Pairing {
    mother: mother.origin.genome,
    father: father.origin.genome,
    fossil: pond.fossil,
  }

  Trait.all.count(of => is_in_reach(of, pairing))
}
