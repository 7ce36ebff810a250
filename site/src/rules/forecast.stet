// What a pair's next brood could be like, worked out before it's raised.
import ./dragonfly { brood_size }
import ./genes { Genome }
import ./pond { Pond }
import ./traits { Origin, Trait, Youth }

// Two parents' genes, and the fossil that they're bred toward.
pub data Pairing { mother: Genome, father: Genome, fossil: Origin }

pub fn chosen_pairing(pond: Pond) -> Pairing? {
  claim (result is none) == (pond.mother is none or pond.father is none)

  (some(mother), some(father)) = (pond.mother, pond.father) else return none
  Pairing { mother: mother.origin.genome, father: father.origin.genome, fossil: pond.fossil }
}

// How many young in four would fall under the fossil in some trait, match it, and go over.
pub data Odds { under: Int, matching: Int, over: Int }

pub fn Pairing.odds(self, of: Trait, water: Youth) -> Odds {
  claim result.under + result.matching + result.over == 4

  // So the chance of a match is always one in a whole number.
  claim result.matching != 3

  (strengths, goal) = (@strengths(of, water), @fossil.strength(of))
  Odds {
    under: strengths.count(strength => strength < goal),
    matching: strengths.count(strength => strength == goal),
    over: strengths.count(strength => strength > goal),
  }
}

// A young gets either of its mother's copies and either of its father's, so it has one of four
// equally likely strengths.
fn Pairing.strengths(self, of: Trait, water: Youth) -> List<Int> {
  gene = of.gene else return List.filled(4, Int(water.warmth))
  (hers, his) = (@mother.pair(gene), @father.pair(gene))
  [
    water.strength(gene, hers.from_mother + his.from_mother),
    water.strength(gene, hers.from_mother + his.from_father),
    water.strength(gene, hers.from_father + his.from_mother),
    water.strength(gene, hers.from_father + his.from_father),
  ]
}

// One young in this many matches in all nine traits. It's none if no young could.
pub fn Pairing.twin_rarity(self, water: Youth) -> Int? {
  claim (result is none) == any of: Trait { @odds(of, water).matching == 0 }

  // Each gene is passed on by itself, so the chances multiply.
  var rarity = 1
  for of in Trait.all {
    matching = @odds(of, water).matching
    if matching == 0 { return none }
    rarity *= 4 / matching
  }

  rarity
}

// The chance that a brood has at least one of a kind of young that's one in `rarity`. It's in
// tenths of a percent, rounded down.
pub fn chance_in_brood(rarity: Int) -> Int {
  require rarity >= 1

  // Eight tries at this can't add up to a tenth of a percent, and the powers would soon overflow.
  if rarity > 1000 * brood_size { return 0 }
  var broods = i128(1), without = i128(1)
  for _ in 0..brood_size {
    broods *= rarity
    without *= rarity - 1
  }

  Int(1000 * (broods - without) / broods)
}
