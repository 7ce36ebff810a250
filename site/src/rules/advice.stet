// What the keeper notices: how a wing differs from the fossil, and what a pair can never breed.
import ./dragonfly { Dragonfly }
import ./genes { Gene, Genome, Level, Pair }
import ./pond { Pond }
import ./traits { Origin, Trait }

// How many steps a trait is above the fossil's. Half a step of cell size, from food, counts as one.
pub fn excess(of: Trait, living: Origin, fossil: Origin) -> Int {
  // So a wing is said to match in every trait just when it's the fossil's twin.
  claim (result == 0) == (living.strength(of) == fossil.strength(of))
  claim (result < 0) == (living.strength(of) < fossil.strength(of))

  difference = living.strength(of) - fossil.strength(of)
  if of == :cells { difference / 2 + difference % 2 } else { difference }
}

pub fn remark(of: Trait, living: Origin, fossil: Origin) -> Text {
  steps = excess(of, living, fossil)
  word = if steps < 0 { of.less } else { of.more }
  match steps.abs() {
    0 => "matches"
    1 => "a little {word}"
    2 => "too {word}"
    else => "far too {word}"
  }
}

// A gene that a pair lacks, and those in the starting pond who could bring it back.
pub data Lack { key gene: Gene, carriers: List<Dragonfly> }

pub fn lacks(pond: Pond) -> List<Lack> {
  // A warning always names someone to turn to.
  claim every lack in result { not lack.carriers.is_empty() }

  mother = pond.mother else return []
  father = pond.father else return []
  Gene.all.filter_map(gene => {
    wanted = pond.fossil.genome.pair(gene)
    if can_breed(
      mother.origin.genome.pair(gene),
      father.origin.genome.pair(gene),
      pond.fossil.genome.level(gene),
    ) {
      return none
    }

    Lack {
      gene,
      carriers: pond.founders.filter(one => one.origin.genome.pair(gene).has(wanted.from_mother)),
    }
  })
}

// Whether any descendant of just these two could show a trait at this level.
fn can_breed(hers: Pair, his: Pair, level: Level) -> Bool {
  alleles = [hers.from_mother, hers.from_father, his.from_mother, his.from_father]
  alleles.any(one => alleles.any(other => one + other == level))
}
