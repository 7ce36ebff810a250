// What genes and a youth underwater add up to.
import json { Json }
import ./genes { Genome }

pub type Step = Int where 0 <= it <= 4

// The water that a nymph grew up in.
pub data Youth { food: Step = 2, warmth: Step = 2 }
pub Youth is Json

pub fn Youth.celsius(self) -> Int { 14 + 3 * @warmth }

pub fn Youth.food_name(self) -> Str { ["scarce", "lean", "fair", "rich", "teeming"][@food] }

// All that's needed to grow a wing. The seed stands for chance, which places each cell.
pub data Origin { genome: Genome, youth: Youth, seed: Int }
pub Origin is Json

pub type Trait = length | breadth | heel | fork | reach | arch | cells | rim | grain

pub fn Origin.strength(self, of: Trait) -> Int {
  match of {
    :length => @genome.level(:length)
    :breadth => @genome.level(:breadth)
    :heel => @genome.level(:heel)
    :fork => @genome.level(:fork)
    :reach => @genome.level(:reach)
    :arch => @genome.level(:arch)
    :cells => 2 * @genome.level(:cells) + @youth.food
    :rim => @genome.level(:rim)
    :grain => @youth.warmth
  }
}
