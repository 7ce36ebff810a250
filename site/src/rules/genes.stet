// What a dragonfly inherits, and how it's passed on.
import json { Json }
import random { Rng }

// Three genes draw the outline, three lay the main veins, and two space the cells.
pub type Gene = length | breadth | heel | fork | reach | arch | cells | rim

const gene_count = 8

// A gene comes in three forms, from the least of its trait to the most.
pub type Allele = Int where 0 <= it <= 2

// How strongly a trait shows, which is the sum of two alleles.
pub type Level = Int where 0 <= it <= 4

pub data Pair { from_mother: Allele, from_father: Allele }
pub Pair is Json

pub fn Pair.has(self, allele: Allele) -> Bool { @from_mother == allele or @from_father == allele }

fn Pair.either(self, edit rng: Rng) -> Allele {
  if rng.below(2) == 0 { @from_mother } else { @from_father }
}

// There's a pair for each Gene, in that type's order.
pub data Genome { pairs: List<Pair> } where pairs.size == gene_count
pub Genome is Json

pub fn Genome.pair(self, gene: Gene) -> Pair { @pairs[Int(gene)] }

pub fn Genome.level(self, gene: Gene) -> Level { @pair(gene).from_mother + @pair(gene).from_father }

// How many steps of a trait lie between two genomes, over all the traits.
pub fn Genome.distance(self, other: Genome) -> Int {
  Gene.all.sum(gene => (@level(gene) - other.level(gene)).abs())
}

pub fn wild_genome(edit rng: Rng) -> Genome {
  pairs =
    List.filled_by(gene_count, _ => Pair { from_mother: rng.below(3), from_father: rng.below(3) })
  Genome { pairs }
}

pub fn Genome.is_child_of(self, mother: Genome, father: Genome) -> Bool {
  every i in 0..gene_count {
    mother.pairs[i].has(@pairs[i].from_mother) and father.pairs[i].has(@pairs[i].from_father)
  }
}

pub fn cross(mother: Genome, father: Genome, edit rng: Rng) -> Genome {
  claim result.is_child_of(mother, father)

  var pairs = List<Pair>()
  for i in 0..gene_count {
    from_mother = mother.pairs[i].either(edit rng)
    from_father = father.pairs[i].either(edit rng)
    pairs.push(Pair { from_mother, from_father })
  }

  Genome { pairs }
}

// Whether each of this genome's alleles is carried, at the same gene, by someone in the pool.
pub fn Genome.is_drawn_from(self, pool: [Genome]) -> Bool {
  every i in 0..gene_count {
    pool.any(donor => donor.pairs[i].has(@pairs[i].from_mother))
      and pool.any(donor => donor.pairs[i].has(@pairs[i].from_father))
  }
}

// A genome that breeds true, with each gene taken from a random member of the pool.
pub fn draw_from(pool: [Genome], edit rng: Rng) -> Genome {
  require pool.size > 0
  claim result.is_drawn_from(pool)
  claim every pair in result.pairs { pair.from_mother == pair.from_father }

  var pairs = List<Pair>()
  for i in 0..gene_count {
    donor = pool[rng.below(pool.size)]
    allele = donor.pairs[i].either(edit rng)
    pairs.push(Pair { from_mother: allele, from_father: allele })
  }

  Genome { pairs }
}
