// What a pair's next brood could be like, worked out before it's raised.
import ./genes { Genome }
import ./pond { Pond }
import ./traits { Origin, Trait, Youth }

// Two parents' genes, and the fossil that they're bred toward.
pub data Pairing { mother: Genome, father: Genome, fossil: Origin }

pub fn chosen_pairing(pond: Pond) -> Pairing? {
  claim (result is none) == (pond.mother is none or pond.father is none)

  (some(mother), some(father)) = (pond.mother, pond.father) else return none
  Pairing { mother: mother.origin.genome, father: father.origin.genome, fossil: pond.fossil }
}

// How many young in four would fall under the fossil in some trait, match it, and go over.
pub data Odds { under: Int, matching: Int, over: Int }

pub fn Pairing.odds(self, of: Trait, water: Youth) -> Odds {
  claim result.under + result.matching + result.over == 4

  (strengths, goal) = (@strengths(of, water), @fossil.strength(of))
  Odds {
    under: strengths.count(strength => strength < goal),
    matching: strengths.count(strength => strength == goal),
    over: strengths.count(strength => strength > goal),
  }
}

// A young gets either of its mother's copies and either of its father's, so it has one of four
// equally likely strengths.
fn Pairing.strengths(self, of: Trait, water: Youth) -> List<Int> {
  gene = of.gene else return List.filled(4, Int(water.warmth))
  (hers, his) = (@mother.pair(gene), @father.pair(gene))
  [
    water.strength(gene, hers.from_mother + his.from_mother),
    water.strength(gene, hers.from_mother + his.from_father),
    water.strength(gene, hers.from_father + his.from_mother),
    water.strength(gene, hers.from_father + his.from_father),
  ]
}
