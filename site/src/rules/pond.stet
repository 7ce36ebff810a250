// One game: a fossil, and the dragonflies that are being bred toward it.
import json { Json }
import random { Rng }
import ./dragonfly { Dragonfly, Sex, brood_size, emerge, name_of }
import ./drawer { Drawer }
import ./genes { Genome, cross, draw_from, wild_genome }
import ./likeness { Score, revival }
import ./traits { Origin, Youth }
import ./wing { Wing, grow }

pub const most_kept = 8

// A line of the logbook. The parents are given by their ids.
pub data Season { mother: Size, father: Size, water: Youth, best: Score }
pub Season is Json

pub type Pond {
  pub readonly slate: Int,
  pub readonly fossil: Origin,
  pub readonly founders: List<Dragonfly>,
  pub readonly brood: List<Dragonfly> = [],
  pub readonly kept: List<Dragonfly> = [],
  pub readonly drawer: Drawer,
  pub readonly mother: Dragonfly? = none,
  pub readonly father: Dragonfly? = none,
  pub readonly water: Youth = Youth {},
  pub readonly seasons: List<Season> = [],
  // This holds on to those who are leaving, and keeps each card in its place. Each move that could
  // change the residents notes them here first. Earlier versions didn't save it.
  last_residents: List<Dragonfly> = [],
}
  // The starting pond has the ids 0 to 7, and someone of each sex to breed from.
  claim @founders.size == 8 and every id in 0..8 { @founders[id].id == id }
  claim @founders.any(one => one.sex() == :female) and @founders.any(one => one.sex() == :male)
  // The mother is always a female, and the father a male.
  claim if @mother is some(mother) { mother.sex() == :female }
  claim if @father is some(father) { father.sex() == :male }
  // Every fossil is grown from genes that are present in the starting pond.
  claim @fossil.genome.is_drawn_from(genomes(@founders))
  // The latest brood has the next eight ids.
  claim @brood.size == if @seasons.is_empty() { 0 } else { 8 }
  claim every place, young in @brood { young.id == 8 * @seasons.size + place }
  // Only those that were bred are pinned, and each takes up one of eight places.
  claim @kept.size <= 8
  claim every one in @kept { one.season() > 0 }
  // allow(slow-guard): there are at most eight.
  claim every later in 0..@kept.size {
    every earlier in 0..later { @kept[earlier].id != @kept[later].id }
  }
  // The drawer misses no record.
  claim every one in @alive() { one.likeness <= @drawer.closest().likeness }
  claim every season in @seasons { season.best <= @drawer.closest().likeness }
  // No two share an id, and the next brood's ids are free.
  claim every one in @alive() { one.season() <= @seasons.size }
  claim every one in @alive() {
    every other in @alive() { one.id != other.id or one == other }
  }
  // The keeper can't lose the fossil, a gene of the starting pond, a wing from the drawer, or a
  // line of the logbook.
  claim every method {
    @slate == old @slate
      and @fossil == old @fossil
      and @founders == old @founders
      and @drawer.attempts.starts_with(old @drawer.attempts)
      and @seasons.starts_with(old @seasons)
  }
  // Nobody leaves the pond except when a brood is raised.
  claim every method {
    @seasons.size > old @seasons.size or every one in (old self).alive() { @alive().has(one) }
  }
  // Whoever comes into the pond is scored against its fossil, and no score changes afterward.
  claim every method {
    every one in @alive() {
      (old self).alive().has(one) or one.is_scored_against(grow(@fossil))
    }
  }

pub Pond is Json

fn genomes(dragonflies: [Dragonfly]) -> List<Genome> { dragonflies.map(one => one.origin.genome) }

// A slate's number decides its fossil and its starting pond.
pub fn Pond.new(slate: Int) -> Pond {
  claim result.slate == slate and result.seasons.is_empty()
  claim every one in result.alive() { one.is_scored_against(grow(result.fossil)) }
  claim every one in result.alive() { result.founders.has(one) and not one.won_last_slate() }
  claim result.fossil == Stock(slate).fossil
  claim genomes(result.founders) == Stock(slate).wild.map(origin => origin.genome)

  Stock { fossil, wild } = Stock(slate)
  wing = grow(fossil)
  var founders = List<Dragonfly>()
  for id, origin in wild { founders.push(emerge(id, origin, wing)) }

  Pond { slate, fossil, founders, drawer: Drawer(closest(founders)) }
}

// A slate's fossil and its usual eight, before any wing is grown.
data Stock { fossil: Origin, wild: List<Origin> }

fn Stock.new(slate: Int) -> Stock {
  claim result.wild.size == 8
  claim result.fossil.genome.is_drawn_from(result.wild.map(origin => origin.genome))

  var rng = random.new(slate)
  pool = List.filled_by(brood_size, _ => wild_genome(edit rng))
  youth = Youth { food: 1 + rng.below(3), warmth: rng.below(5) }
  fossil = reared(distant_ancestor(pool, edit rng), youth, edit rng)
  var wild = List<Origin>()
  for genome in pool { wild.push(reared(genome, Youth {}, edit rng)) }

  Stock { fossil, wild }
}

// The ids of those of the winner's sex that it could replace, with none of the fossil's genes lost.
fn Stock.places_for(self, winner: Dragonfly) -> List<Size> {
  require @wild.size == 8
  claim every id in result { id < 8 }
  claim every id in 0..8 { result.has(id) == @can_spare(id, winner) }

  var places = List<Size>()
  for id in winner.id % 2..brood_size by 2 {
    var pool = @wild.map(origin => origin.genome)
    pool[id] = winner.origin.genome
    if @fossil.genome.is_drawn_from(pool) { places.push(id) }
  }

  places
}

spec fn Stock.can_spare(self, id: Int, winner: Dragonfly) -> Bool {
  pool = @wild.map(origin => origin.genome)
  id % 2 == winner.id % 2
    and @fossil.genome.is_drawn_from(pool[..id] + [winner.origin.genome] + pool[id + 1..])
}

// Who would come along, if this slate were left now.
pub fn Pond.companion(self) -> Dragonfly? {
  spec has_place = any id in 0..8 { Stock(@slate + 1).can_spare(id, @drawer.closest()) }
  claim result == if @is_revived() and has_place { some(@drawer.closest()) } else { none }
  claim if result is some(winner) {
    winner.likeness >= 950 and every one in @alive() { one.likeness <= winner.likeness }
  }

  winner = @drawer.closest()
  if @is_revived() and not Stock(@slate + 1).places_for(winner).is_empty() { winner } else { none }
}

// The next slate's starting pond, with any companion in it.
pub fn Pond.next(self) -> Pond {
  // Whoever comes along, the fossil is the slate's own, nobody is chosen and all scores are true.
  spec fresh = Pond(@slate + 1)
  claim result == Pond { ..fresh, founders: result.founders, drawer: result.drawer }
  claim result.drawer.attempts.size == 1 and result.founders.has(result.drawer.closest())
  claim every one in result.alive() { one.is_scored_against(grow(result.fossil)) }
  claim if @companion() is none { result == fresh }

  // The winner keeps its sex, its wing and the id that it's named for, and the other seven stay.
  claim if @companion() is some(winner) {
    any place in 0..8 {
      newcomer = result.founders[place]
      newcomer.origin == winner.origin
        and newcomer.sex() == winner.sex()
        and newcomer.former_id == some(winner.former_id else winner.id)
        and every id in 0..8 { id == place or result.founders[id] == fresh.founders[id] }
    }
  }

  // Of those that could have been given up, none is lower than the one that was, or as low and
  // later.
  claim if @companion() is some(winner) {
    every gone in 0..8 {
      every id in 0..8 {
        if result.founders[gone].won_last_slate() and Stock(@slate + 1).can_spare(id, winner) {
          (lost, other) = (fresh.founders[gone].likeness, fresh.founders[id].likeness)
          lost < other or (lost == other and id <= gone)
        }
      }
    }
  }

  usual = Pond(@slate + 1)
  winner = @companion() else return usual
  places = Stock(@slate + 1).places_for(winner)
  place = places.min_by(id => (usual.founders[id].likeness, -id)) else panic("there's no place")
  prove places.has(place) and Stock(@slate + 1).can_spare(place, winner)

  prove every id in 0..8 {
    (lost, other) = (usual.founders[place].likeness, usual.founders[id].likeness)
    if places.has(id) { lost < other or (lost == other and id <= place) }
  }

  var founders = copy usual.founders
  founders[place] = winner.brought_along(place, grow(usual.fossil))
  prove founders[place].origin == winner.origin and founders[place].sex() == winner.sex()
  Pond { ..usual, founders, drawer: Drawer(closest(founders)) }
}

// Of several genomes from the pool, this takes the one that's least like anyone in it, so that
// there's a long way to breed.
fn distant_ancestor(pool: [Genome], edit rng: Rng) -> Genome {
  require pool.size > 0
  claim result.is_drawn_from(pool)

  var farthest = draw_from(pool, edit rng)
  for _ in 0..5 {
    other = draw_from(pool, edit rng)
    if remoteness(other, pool) > remoteness(farthest, pool) { farthest = other }
  }

  farthest
}

fn remoteness(genome: Genome, pool: [Genome]) -> Int {
  pool.map(other => genome.distance(other)).min() else panic("the pool is empty")
}

fn reared(genome: Genome, youth: Youth, edit rng: Rng) -> Origin {
  Origin { genome, youth, seed: rng.below(1_000_000_000) }
}

pub fn closest(dragonflies: [Dragonfly]) -> Dragonfly {
  claim every other in dragonflies { other.likeness <= result.likeness }

  dragonflies.max_by(one => one.likeness) else panic("there's nobody to choose from")
}

// Every dragonfly that the pond holds, wherever it is. Some are listed more than once.
pub spec fn Pond.alive(self) -> [Dragonfly] {
  @founders
    + @kept
    + @brood
    + @drawer.attempts
    + listed(@mother)
    + listed(@father)
    + @last_residents
}

spec fn listed(parent: Dragonfly?) -> [Dragonfly] {
  if parent is some(one) { [one] } else { [] }
}

// Whoever is found here is alive, and can be a parent.
pub fn Pond.find(self, id: Int) -> Dragonfly? {
  claim (result is none) == every one in @alive() { one.id != id }
  claim if result is some(found) { found.id == id and @alive().has(found) }

  try @everyone().first_where(one => one.id == id)
}

// Some are listed more than once.
pub fn Pond.everyone(self) -> List<Dragonfly> {
  @founders + @kept + @brood + @drawer.attempts + @parents() + @last_residents
}

// Those that were bred and have a card in the Pond tray, in the order that they came to it. They're
// the pinned, and anyone else who'd have no card otherwise.
pub fn Pond.residents(self) -> List<Dragonfly> {
  claim every one in result { @alive().has(one) }
  claim every later in 0..result.size {
    every earlier in 0..later { result[earlier] != result[later] }
  }

  claim every one in @alive() {
    result.has(one) == (@kept.has(one) or not @has_card_anyway(one))
  }

  var residents = List<Dragonfly>()
  for one in @last_residents + @kept + @parents() {
    if @kept.has(one) or not @has_card_anyway(one) { residents.push_unique(one) }
  }

  residents
}

fn Pond.has_card_anyway(self, one: Dragonfly) -> Bool {
  @founders.has(one) or @brood.has(one) or @drawer.attempts.has(one)
}

// Whether it's of an earlier brood, and has nothing to keep it here when the next is raised.
pub fn Pond.is_leaving(self, one: Dragonfly) -> Bool {
  claim if @alive().has(one) {
    result == (0 < one.season() < @seasons.size and not @holds_on_to(one))
  }

  prove if one.season() == 0 { @founders[one.id].id == one.id }
  prove if 0 < one.season() == @seasons.size { @brood[one.id % 8].id == one.id }
  not (@has_card_anyway(one) or @kept.has(one) or @parents().has(one))
}

spec fn Pond.holds_on_to(self, one: Dragonfly) -> Bool {
  @kept.has(one) or @mother == one or @father == one or @drawer.attempts.has(one)
}

// This grows every wing again, so it's slow.
pub fn Pond.has_true_scores(self) -> Bool {
  claim result == every one in @alive() { one.is_scored_against(grow(@fossil)) }

  fossil = grow(@fossil)
  Set.of(@everyone()).all(one => one.is_scored_against(fossil))
}

pub fn Pond.parent(self, sex: Sex) -> Dragonfly? {
  if sex == :female { @mother } else { @father }
}

fn Pond.parents(self) -> List<Dragonfly> { Sex.all.filter_map(sex => @parent(sex)) }

// The name of anyone who's been in this pond, even if it has flown off.
pub fn Pond.name_of(self, id: Size) -> Text { @founders.get(id)?.name() else name_of(id) }

pub fn Pond.is_kept(self, id: Int) -> Bool { @kept.any(one => one.id == id) }

pub fn Pond.is_revived(self) -> Bool {
  // The goal is written out, so that a slip in `revival` can't move it.
  claim result == any one in @alive() { one.likeness >= 950 }

  @drawer.closest().likeness >= revival
}

// Makes a dragonfly the mother or the father, or lets it off if it's that already.
pub fn Pond.toggle_parent(edit self, id: Int) {
  claim identical(self, Pond {
    ..old self,
    mother: @mother,
    father: @father,
    last_residents: @last_residents,
  })

  claim every one in @alive() { (old self).alive().has(one) }
  claim if (old self).alive().all(one => one.id != id) { identical(self, old self) }

  // Anyone alive can be chosen, and the other parent stays.
  claim every one in (old self).alive() {
    if one.id == id and one.sex() == :female {
      @father == old @father and if old @mother == one { @mother is none } else { @mother == one }
    } else if one.id == id {
      @mother == old @mother and if old @father == one { @father is none } else { @father == one }
    }
  }

  chosen = @find(id) else return
  parent = if @parent(chosen.sex()) == chosen { none } else { some(chosen) }
  @last_residents = @residents()
  if chosen.sex() == :female { @mother = parent } else { @father = parent }
}

// Pins a dragonfly, to keep it beyond its season, or unpins it. Returns false if there's no room
// for it.
pub fn Pond.toggle_kept(edit self, id: Int) -> Bool {
  claim identical(self, Pond { ..old self, kept: @kept, last_residents: @last_residents })
  claim every one in @alive() { (old self).alive().has(one) }
  claim if not result { identical(self, old self) }
  claim result == (old @is_kept(id) or old @kept.size < 8)
  claim every one in old @kept { @kept.has(one) == (one.id != id) }
  claim every one in @kept { one.id == id or (old @kept).has(one) }
  claim every one in (old self).alive() {
    if one.id == id and one.season() > 0 and result { @kept.has(one) != old @is_kept(id) }
  }

  if @is_kept(id) {
    @last_residents = @residents()
    @kept.retain(one => one.id != id)
  } else if @kept.size >= most_kept {
    return false
  } else if @find(id) is some(chosen) and chosen.season() > 0 {
    @last_residents = @residents()
    @kept.push(chosen)
  }

  true
}

pub fn Pond.set_water(edit self, water: Youth) {
  claim identical(self, Pond { ..old self, water })

  @water = water
}

// The chosen pair's young take the place of the last brood, and those who are leaving go.
pub fn Pond.breed(edit self, seed: Int) {
  claim @mother == old @mother and @father == old @father
  claim @water == old @water and @kept == old @kept
  claim if @mother is some(mother) and @father is some(father) {
    @brood.size == brood_size and every young in @brood {
      young.origin.genome.is_child_of(mother.origin.genome, father.origin.genome)
        and young.origin.youth == @water
    }
  } else {
    identical(self, old self)
  }

  // The starting pond, the pinned, the parents and the drawer stay, and nobody else does.
  claim if @mother is not none and @father is not none {
    every one in (old self).alive() {
      @alive().has(one) == (one.season() == 0 or (old self).holds_on_to(one))
    }
  }

  // Chance never robs a keeper who has got every trait right.
  claim if @mother is not none and @father is not none {
    every young in @brood {
      not young.origin.is_twin_of(@fossil) or young.likeness >= 950
    }
  }

  // The logbook gets a true line, and the drawer gets the brood's best just if that's a record.
  claim if @mother is some(mother) and @father is some(father) {
    any best in @brood {
      line = Season { mother: mother.id, father: father.id, water: @water, best: best.likeness }
      is_record = best.likeness > old @drawer.closest().likeness
      @brood.all(young => young.likeness <= best.likeness)
        and @seasons == old @seasons + [line]
        and @drawer.attempts == old @drawer.attempts + if is_record { [best] } else { [] }
    }
  }

  mother = @mother else return
  father = @father else return
  fossil = grow(@fossil)
  first_id = (@seasons.size + 1) * brood_size
  var rng = random.new(seed), brood = List<Dragonfly>()
  for place in 0..brood_size {
    genome = cross(mother.origin.genome, father.origin.genome, edit rng)
    brood.push(@raise(first_id + place, genome, fossil, edit rng))
  }

  best = closest(brood)
  @last_residents = @residents().filter(one => not @is_leaving(one))
  @seasons.push(Season { mother: mother.id, father: father.id, water: @water, best: best.likeness })
  @drawer.offer(best)
  @brood = brood

  prove @brood.has(best) and @brood.all(young => young.likeness <= best.likeness)
  prove every one in @last_residents { (old self).alive().has(one) and (old self).holds_on_to(one) }
  prove every one in @alive() { @brood.has(one) or (old self).alive().has(one) }
}

const most_tries = 40

// Where a region has only a few cells, an unlucky mesh can hold even the fossil's twin short of the
// goal. Then that one is reared again.
fn Pond.raise(self, id: Size, genome: Genome, fossil: Wing, edit rng: Rng) -> Dragonfly {
  claim result.id == id and result.origin.genome == genome and result.origin.youth == @water
  claim result.is_scored_against(fossil)
  claim result.likeness >= revival or not result.origin.is_twin_of(@fossil)

  for _ in 0..most_tries {
    young = emerge(id, reared(genome, @water, edit rng), fossil)
    if young.likeness >= revival or not young.origin.is_twin_of(@fossil) { return young }
  }

  panic("the fossil's twin never reached the goal")
}
