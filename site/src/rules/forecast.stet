// What a pair's next brood could be like, worked out before it's raised.
import ./dragonfly { brood_size }
import ./genes { Genome }
import ./pond { Pond }
import ./traits { Origin, Trait, Youth }

// Two parents' genes, and the fossil that they're bred toward.
pub data Pairing { mother: Genome, father: Genome, fossil: Origin }

pub fn chosen_pairing(pond: Pond) -> Pairing? {
  claim (result is none) == (pond.mother is none or pond.father is none)
  claim if result is some(pairing) {
    pond.mother?.origin.genome == pairing.mother
      and pond.father?.origin.genome == pairing.father
      and pond.fossil == pairing.fossil
  }

  (some(mother), some(father)) = (pond.mother, pond.father) else return none
  Pairing { mother: mother.origin.genome, father: father.origin.genome, fossil: pond.fossil }
}

// How many young in four would fall under the fossil in some trait, match it, and go over.
pub data Odds { under: Int, matching: Int, over: Int }

pub fn Pairing.odds(self, of: Trait, water: Youth) -> Odds {
  claim result.under + result.matching + result.over == 4

  // They count the four ways of taking a copy from each parent.
  claim if of.gene is some(gene) {
    eggs = [@mother.pair(gene).from_mother, @mother.pair(gene).from_father]
    sperms = [@father.pair(gene).from_mother, @father.pair(gene).from_father]
    wanted = @fossil.strength(of)
    result.under
        == eggs.sum(egg => sperms.count(sperm => water.strength(gene, egg + sperm) < wanted))
      and result.matching
        == eggs.sum(egg => sperms.count(sperm => water.strength(gene, egg + sperm) == wanted))
  }

  // So the chance of a match is always one in a whole number.
  claim result.matching != 3

  (strengths, goal) = (@strengths(of, water), @fossil.strength(of))
  Odds {
    under: strengths.count(strength => strength < goal),
    matching: strengths.count(strength => strength == goal),
    over: strengths.count(strength => strength > goal),
  }
}

// A young gets either of its mother's copies and either of its father's, so it has one of four
// equally likely strengths.
fn Pairing.strengths(self, of: Trait, water: Youth) -> List<Int> {
  gene = of.gene else return List.filled(4, Int(water.warmth))
  (hers, his) = (@mother.pair(gene), @father.pair(gene))
  [
    water.strength(gene, hers.from_mother + his.from_mother),
    water.strength(gene, hers.from_mother + his.from_father),
    water.strength(gene, hers.from_father + his.from_mother),
    water.strength(gene, hers.from_father + his.from_father),
  ]
}

// One young in this many matches in all nine traits. It's none if no young could.
pub fn Pairing.twin_rarity(self, water: Youth) -> Int? {
  claim (result is none) == any of: Trait { @odds(of, water).matching == 0 }

  // Nine traits can come out in 4^9 ways.
  claim if result is some(one_in) { one_in * @ways_to_match(water, Trait.all) == 262_144 }

  // Each gene is passed on by itself, so the chances multiply.
  var rarity = 1
  for at, of in Trait.all {
    invariant rarity * @ways_to_match(water, Trait.all[..at]) == 1 << (2 * at)

    matching = @odds(of, water).matching
    if matching == 0 { return none }
    rarity *= 4 / matching
  }

  rarity
}

// The chance that a brood has at least one of a kind of young that's one in `rarity`. It's in
// tenths of a percent, rounded down.
pub fn chance_in_brood(rarity: Int) -> Int {
  require rarity >= 1
  spec all = eighth_power(rarity)
  spec unlucky = eighth_power(rarity - 1)
  claim result * all <= 1000 * (all - unlucky) < (result + 1) * all

  // Eight tries at this can't add up to a tenth of a percent, and the powers would soon overflow.
  if rarity > 1000 * brood_size { return 0 }
  var broods = i128(1), without = i128(1)
  for _ in 0..brood_size {
    broods *= rarity
    without *= rarity - 1
  }

  Int(1000 * (broods - without) / broods)
}

spec fn eighth_power(n: Int) -> Int { n * n * n * n * n * n * n * n }

spec fn Pairing.ways_to_match(self, water: Youth, traits: [Trait]) -> Int {
  last = traits.last() else return 1
  @ways_to_match(water, traits[..traits.size - 1]) * @odds(last, water).matching
}

// Whether the forecast gave a young any chance of turning out as it did.
spec fn Pairing.allows(self, young: Origin, water: Youth) -> Bool {
  (not young.is_twin_of(@fossil) or @twin_rarity(water) is not none) and every of: Trait {
    (odds, strength, goal) = (@odds(of, water), young.strength(of), @fossil.strength(of))
    if strength < goal {
      odds.under > 0
    } else if strength > goal {
      odds.over > 0
    } else {
      odds.matching > 0
    }
  }
}

pub proof fn no_young_is_a_surprise(pond: Pond, seed: Int) {
  claim if chosen_pairing(pond) is some(pairing) and after_breeding(pond, seed) returns after {
    every young in after.brood { pairing.allows(young.origin, pond.water) }
  }

  if chosen_pairing(pond) is some(pairing) and after_breeding(pond, seed) returns after {
    prove every young in after.brood { pairing.allows(young.origin, pond.water) } by {
      every_child_had_a_chance(pairing, young.origin)
    }
  }
}

proof fn every_child_had_a_chance(pairing: Pairing, young: Origin) {
  require young.genome.is_child_of(pairing.mother, pairing.father)
  claim pairing.allows(young, young.youth)

  prove every of: Trait {
    young.strength(of) != pairing.fossil.strength(of) or pairing.odds(of, young.youth).matching > 0
  }
}

fn after_breeding(take pond: Pond, seed: Int) -> Pond {
  pond.breed(seed)
  pond
}
