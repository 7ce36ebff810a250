// The proof that a trait is out of reach just when no descendant of a pair could match it.
import ./advice { is_in_reach }
import ./forecast { Pairing }
import ./genes { Allele, Genome, Pair }
import ./traits { Origin, Trait, Youth }

// A family that starts with just this pair. Everyone after them is a child of two who came before.
spec fn is_line_of(line: [Genome], pairing: Pairing) -> Bool {
  line.size >= 2
    and line[0] == pairing.mother
    and line[1] == pairing.father
    and every i in 2..line.size {
      any mother in 0..i {
        any father in 0..i { line[i].is_child_of(line[mother], line[father]) }
      }
    }
}

spec fn would_match(genome: Genome, youth: Youth, of: Trait, fossil: Origin) -> Bool {
  Origin { genome, youth, seed: 0 }.strength(of) == fossil.strength(of)
}

pub proof fn out_of_reach_is_for_good(of: Trait, pairing: Pairing, line: [Genome]) {
  claim if is_line_of(line, pairing) and not is_in_reach(of, pairing) {
    every genome in line {
      every water: Youth { not would_match(genome, water, of, pairing.fossil) }
    }
  }

  if is_line_of(line, pairing) { no_form_is_new(pairing, line, line.size) }
}

proof fn no_form_is_new(pairing: Pairing, line: [Genome], count: Size) {
  require is_line_of(line, pairing) and count <= line.size
  claim every i in 0..count { line[i].is_drawn_from([pairing.mother, pairing.father]) }

  if count > 0 { no_form_is_new(pairing, line, count - 1) }
}

// The child who gets one form from its mother and another from its father, wherever they have them.
fn child_with(mother: Genome, egg: Allele, father: Genome, sperm: Allele) -> Genome {
  claim result.is_child_of(mother, father)

  Genome {
    pairs: List.filled_by(8, i => Pair {
      from_mother: if mother.pairs[i].has(egg) { egg } else { mother.pairs[i].from_mother },
      from_father: if father.pairs[i].has(sperm) { sperm } else { father.pairs[i].from_mother },
    }),
  }
}

// Two of the pair's young each bring it a form.
spec fn grandchild_with(pairing: Pairing, one: Allele, other: Allele) -> Genome {
  daughter = child_with(pairing.mother, one, pairing.father, one)
  son = child_with(pairing.mother, other, pairing.father, other)
  child_with(daughter, one, son, other)
}

pub proof fn in_reach_takes_two_broods(of: Trait, pairing: Pairing) {
  claim if is_in_reach(of, pairing) {
    any one in 0..=2 {
      any other in 0..=2 {
        any food in 0..=4 {
          water = Youth { food, warmth: pairing.fossil.youth.warmth }
          would_match(grandchild_with(pairing, one, other), water, of, pairing.fossil)
        }
      }
    }
  }
}
