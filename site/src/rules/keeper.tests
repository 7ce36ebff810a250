// A player for the other tests to use.
import ./genes { Gene, Genome }
import ./pond { Pond }

// This keeper has found the fossil's water, and chooses the pair whose traits are nearest its,
// preferring one that still has all its alleles.
pub fn plan_season(edit pond: Pond) {
  (living, goal) = (pond.brood + pond.drawer.attempts + pond.founders, copy pond.fossil.genome)
  males = living.filter(one => one.sex() == :male)
  pairs = living.filter(one => one.sex() == :female).flat_map(her => males.map(him => (her, him)))
  (mother, father) = pairs.min_by(((her, him)) => {
    (hers, his) = (her.origin.genome, him.origin.genome)
    hers.distance(goal) + his.distance(goal) + 20 * lost_genes(goal, hers, his)
  }) else panic("there's no pair")

  if pond.mother != mother { pond.toggle_parent(mother.id) }
  if pond.father != father { pond.toggle_parent(father.id) }
  pond.set_water(copy pond.fossil.youth)
}

// How many of the fossil's alleles neither parent carries.
fn lost_genes(fossil: Genome, one: Genome, other: Genome) -> Int {
  Gene.all.count(gene => {
    wanted = fossil.pair(gene).from_mother
    not one.pair(gene).has(wanted) and not other.pair(gene).has(wanted)
  })
}
