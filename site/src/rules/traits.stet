// What genes and a youth underwater add up to.
import json { Json }
import ./genes { Gene, Genome, Level }

pub type Step = Int where 0 <= it <= 4

// The water that a nymph grew up in.
pub data Youth { food: Step = 2, warmth: Step = 2 }
pub Youth is Json

pub fn Youth.celsius(self) -> Int { 14 + 3 * @warmth }

pub fn Youth.food_name(self) -> Str { ["scarce", "lean", "fair", "rich", "teeming"][@food] }

// A place for one of the water's two sliders.
pub type Setting = food(Step) | warmth(Step)

pub fn Youth.adjusted(self, setting: Setting) -> Youth {
  claim match setting {
    :food(food) => result.food == food and result.warmth == @warmth
    :warmth(warmth) => result.warmth == warmth and result.food == @food
  }

  match setting {
    :food(food) => Youth { ..self, food }
    :warmth(warmth) => Youth { ..self, warmth }
  }
}

// All that's needed to grow a wing. The seed stands for chance, which places each cell.
pub data Origin { genome: Genome, youth: Youth, seed: Int }
pub Origin is Json

// Each trait has a word for too little of it, and one for too much. Only the grain has no gene.
pub table Trait | gene: Gene? | less: Str  | more: Str   | meaning: Str {
  length        | :length     | "short"    | "long"      | "From root to tip"
  breadth       | :breadth    | "narrow"   | "broad"     | "From leading edge to trailing edge"
  heel          | :heel       | "slim"     | "full"      | "How soon the wing swells from its root"
  fork          | :fork       | "early"    | "late"      | "Where the outer veins branch off"
  reach         | :reach      | "steep"    | "swept"     | "Where the inner veins meet the edge"
  arch          | :arch       | "straight" | "bowed"     | "How much the main veins curve"
  cells         | :cells      | "coarse"   | "fine"      | "Their spacing. Food makes it finer"
  rim           | :rim        | "open"     | "crowded"   | "How cells shrink near the trailing edge"
  grain         | none        | "upright"  | "drawn out" | "Warm water draws cells out lengthwise"
}

pub fn Origin.strength(self, of: Trait) -> Int {
  gene = of.gene else return @youth.warmth
  @youth.strength(gene, @genome.level(gene))
}

// How strongly a gene shows in this water. A step of food is worth half a step of the gene for
// cells.
pub fn Youth.strength(self, gene: Gene, level: Level) -> Int {
  if gene == :cells { 2 * level + @food } else { level }
}

// Whether every trait is as strong as in the other, so that only chance can tell their wings apart.
pub fn Origin.is_twin_of(self, other: Origin) -> Bool {
  claim result == every of: Trait { @strength(of) == other.strength(of) }
  claim if @genome == other.genome and @youth == other.youth { result }

  Trait.all.all(of => @strength(of) == other.strength(of))
}
