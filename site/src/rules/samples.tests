// Genomes for the other tests to grow.
import ./genes { Gene, Genome, Level, Pair }
import ./traits { Origin, Youth }

fn pair_of(level: Level) -> Pair {
  Pair { from_mother: level / 2, from_father: level - level / 2 }
}

pub fn genome_of(levels: [Int]) -> Genome { Genome { pairs: levels.map(level => pair_of(level)) } }

pub fn middling() -> Genome { genome_of([2; 8]) }

pub fn middling_but(gene: Gene, level: Level) -> Genome {
  genome_of(Gene.all.map(other => if other == gene { level } else { 2 }))
}

pub fn origin_of(take genome: Genome, youth: Youth = Youth {}, seed: Int = 1) -> Origin {
  Origin { genome, youth, seed }
}
