// How each trait of a wing compares with the fossil's, at length and at a glance.
import ../game
import ../rules/advice { excess, remark }
import ../rules/genes { Allele, Gene, Genome }
import ../rules/traits { Origin, Trait }

const groups: List<Text> = ["Outline", "Main veins", "Mesh"]

fn distance(of: Trait, origin: Origin) -> Int {
  min(excess(of, origin, game.current.fossil).abs(), 2)
}

pub view TraitNotes(origin: Origin) {
  <div class="traits">
    for i, group in groups key i {
      <div class="group">
        <h3>{group}</h3>
        for of in Trait.all[3 * i..3 * i + 3] {
          <div class="trait">
            <TraitName of={of}/>
            if of.gene is some(gene) {
              <Beads of={of} gene={gene} genome={origin.genome}/>
            } else {
              <small>"by warmth"</small>
            }
            <span class="remark off-{distance(of, origin)}">
              {remark(of, origin, game.current.fossil)}
            </span>
          </div>
        }
      </div>
    }
  </div>
  <p class="legend">
    "The two beads are this dragonfly's copies of a gene, and the trait falls "
    "midway between them. The blue band is the fossil's."
  </p>
}

pub view TraitName(of: Trait) {
  <span class="trait-name" tabindex="0" data-tip={of.meaning}>{of.name}</span>
}

fn form_name(of: Trait, allele: Allele) -> Str { [of.less, "middling", of.more][allele] }

pub view Beads(of: Trait, gene: Gene, genome: Genome) {
  pair = genome.pair(gene)

  <svg
    class="beads"
    viewBox="-10 0 68 20"
    role="img"
    aria-label="Genes: {form_name(of, pair.from_mother)} and {form_name(of, pair.from_father)}"
  >
    <path d="M0,10H48M0,7v6M24,7v6M48,7v6"/>
    <rect x={12 * game.current.fossil.genome.level(gene) - 8} width="16" height="20" rx="4"/>
    <circle cx={24 * pair.from_mother} cy="5.7" r="3.8"/>
    <circle cx={24 * pair.from_father} cy="14.3" r="3.8"/>
  </svg>
}

// Nine dots, laid out as the notes are, which light up as the traits come right.
pub view TraitDots(origin: Origin) {
  matching = Trait.all.count(of => distance(of, origin) == 0)
  words = "{matching} of 9 traits match"

  <span class="dots" role="img" aria-label={words} data-tip={words}>
    for of in Trait.all { <i class="off-{distance(of, origin)}"></i> }
  </span>
}
