import ./keeper
import ./samples { genome_of, middling, origin_of }

fn paired(slate: Int) -> Pond {
  var pond = Pond(slate)
  pond.toggle_parent(0)
  pond.toggle_parent(1)
  pond
}

fn ids(dragonflies: [Dragonfly]) -> List<Int> { dragonflies.map(one => Int(one.id)) }

test "a slate is the same for everyone, and unlike the next" {
  expect Pond(1) == Pond(1)
  expect Pond(1).fossil.genome != Pond(2).fossil.genome
}

test "a slate starts with four females and four males, far from the goal" {
  pond = Pond(each(1, 5, 6, 56, 1_000_000))
  expect ids(pond.founders) == [0, 1, 2, 3, 4, 5, 6, 7]
  expect pond.founders.count(one => one.sex() == :female) == 4
  expect pond.drawer.attempts == [closest(pond.founders)] and not pond.is_revived()
}

// The pond's JSON, with one dragonfly changed wherever it's listed.
fn altered(pond: Pond, one: Dragonfly, into: Dragonfly) -> Text {
  json.encode(pond).replace(json.encode(one), json.encode(into))
}

fn is_read(text: Str) -> Bool { json.try_decode<Pond>(text) is not none }

test "95.0% wins, and 94.9% doesn't" {
  pond = Pond(1)
  best = pond.drawer.closest()
  for (likeness, wins) in [(949, false), (950, true)] {
    expect json.decode<Pond>(altered(pond, best, Dragonfly { ..best, likeness })).is_revived()
      == wins
  }
}

test "a pond isn't read if it has lost one of the fossil's genes" {
  pond = Pond(4)

  // Iris is the only carrier of the gene for a long wing.
  for (one, is_spare) in [(pond.founders[0], false), (pond.founders[1], true)] {
    plain = Dragonfly { ..one, origin: Origin { ..one.origin, genome: middling() } }
    expect is_read(altered(pond, one, plain)) == is_spare
  }
}

test "a pond isn't read if its ids, its parents or its records are at odds" {
  var pond = paired(2)
  pond.breed(1)
  expect pond.toggle_kept(9)
  (text, iris, rush) = (json.encode(pond), pond.founders[0], pond.brood[1])
  expect is_read(text)
  expect not is_read(altered(pond, iris, Dragonfly { ..iris, likeness: 999 }))
  expect not is_read(altered(pond, rush, Dragonfly { ..rush, id: 11 }))
  expect not is_read(text.replace(`"kept":[{"id":9,`, `"kept":[{"id":11,`))
  expect not is_read(text.replace(`"kept":[{"id":9,`, `"kept":[{"id":17,`))
  expect not is_read(text.replace(json.encode(iris) + `,"father"`, json.encode(rush) + `,"father"`))
  expect not is_read(text.replace(`"best":` + "{pond.seasons[0].best}", `"best":999`))
}

test "a pond isn't read if its tray would show someone twice" {
  var pond = paired(2)
  pond.breed(1)
  (iris, rush) = (json.encode(pond.founders[0]), json.encode(pond.brood[1]))
  for (kept, is_sound) in [(rush, true), ("{rush},{rush}", false), ("{iris},{rush}", false)] {
    expect is_read(json.encode(pond).replace(`"kept":[]`, `"kept":[` + kept + "]")) == is_sound
  }
}

test "a second female replaces the first as mother, and choosing her again lets her off" {
  var pond = paired(1)
  pond.toggle_parent(4)
  expect pond.mother?.id == 4 and pond.father?.id == 1
  pond.toggle_parent(4)
  pond.breed(1)
  expect pond.mother is none and pond.seasons.is_empty()
}

test "a brood flies off after its season, but for those who are kept, paired or in the drawer" {
  var pond = paired(1)
  pond.breed(1)
  expect ids(pond.brood) == [8, 9, 10, 11, 12, 13, 14, 15]
  others = ids(pond.brood.filter(one => one != pond.drawer.closest()))
  expect pond.toggle_kept(others[0])
  pond.toggle_parent(others[1])
  record = pond.drawer.closest().id
  pond.breed(2)
  expect [others[0], others[1], record].all(id => pond.find(id) is not none)
  expect pond.find(others[2]) is none
}

test "there's room to keep eight, and letting one go makes room for another" {
  var pond = paired(1)
  pond.breed(1)
  for id in 8..16 { expect pond.toggle_kept(id) }
  pond.breed(2)
  expect not pond.toggle_kept(16)
  expect pond.toggle_kept(9) and pond.toggle_kept(16)
  expect ids(pond.kept) == [8, 10, 11, 12, 13, 14, 15, 16]
}

test "each mesh in a game grows afresh, even for twins in the same water" {
  var pond = paired(each(1, 56))
  var origins = [pond.fossil] + pond.founders.map(one => one.origin)
  for seed in 0..3 {
    pond.breed(seed)
    origins += pond.brood.map(young => young.origin)
  }

  // With the fossil's genes and water, only chance is left to tell their meshes apart.
  meshes = origins.map(origin => grow(Origin { ..pond.fossil, seed: origin.seed }).mesh)
  expect Set.of(meshes.map(mesh => mesh.cells.map(cell => cell.hub))).size == 1 + 8 + 3 * 8
}

test "brothers and sisters draw their genes separately, in each season" {
  var pond = paired(1), young = List<Genome>()
  for seed in 0..2 {
    pond.breed(seed)
    young += genomes(pond.brood)
  }

  expect Set.of(young).size == 16
}

// The likeness of a wing that has the fossil's own genes and water, with one mesh for each seed.
fn twins_scores(slate: Int, seeds: [Int]) -> List<Score> {
  origin = Pond(slate).fossil
  fossil = grow(origin)
  seeds.map(seed => emerge(0, Origin { ..origin, seed }, fossil).likeness)
}

test "on real slates, the fossil's twin reaches the goal with its first mesh" {
  set_time_limit(120s)
  expect twins_scores(each(1..=30), [1, 2, 3]).all(score => 950 <= score < 1000)
}

// These are the worst of 3,000 twins on slates whose heels have from three to five cells.
test "where a region has few cells, chance can bring a twin's mesh to the goal's edge, or under" {
  expect twins_scores(56, [522]) == [953] and twins_scores(156, [803]) == [952]
  expect twins_scores(66, [1286]) == [949] and twins_scores(1918, [1876]) == [936]
}

// On the last, which is the worst of the first 3,000 slates, one mesh in thirteen falls short.
test "even on those slates, nearly every twin's mesh reaches the goal" {
  set_time_limit(120s)
  (slate, most_misses) = each((56, 0), (156, 0), (1129, 3), (1772, 6))
  expect twins_scores(slate, List.filled_by(50, i => i)).count(score => score < 950) <= most_misses
}

test "every young that has the fossil's genes and water brings the wing back" {
  set_time_limit(120s)
  var pond = Pond(each(56, 156, 1772, 1918))
  for one in copy pond.founders[..2].list() {
    twin = Dragonfly { ..one, origin: pond.fossil }
    pond = json.decode<Pond>(altered(pond, one, twin))
  }

  pond.toggle_parent(0)
  pond.toggle_parent(1)
  pond.set_water(copy pond.fossil.youth)
  for seed in 0..6 {
    pond.breed(seed)
    expect pond.brood.all(young => 950 <= young.likeness < 1000)
  }
}

fn seasons_to_revive(slate: Int) -> Int {
  var pond = Pond(slate)
  while not pond.is_revived() and pond.seasons.size < 50 {
    keeper.plan_season(edit pond)
    pond.breed(pond.seasons.size)
  }

  pond.seasons.size
}

test "a careful keeper brings each wing back, though never at once" {
  set_time_limit(120s)
  expect 3 <= seasons_to_revive(each(1..5)) <= 30
}

// The ids of the winners in the tests below.
pub const violet = 18
pub const pike = 31
pub const marigold_2 = 70

// The game played on until this young emerges, with the fossil's own genes and water. It has the
// fossil's mesh too, unless it's given another seed.
pub fn won_by(id: Size, take game: Pond, seed: Int? = none) -> Pond {
  if game.mother is none { game.toggle_parent(0) }
  if game.father is none { game.toggle_parent(1) }
  while game.seasons.size + 1 < id / 8 { game.breed(game.seasons.size) }

  // Its own brood's record, if there is one, has to be this young's.
  var drawer = copy game.drawer
  game.breed(game.seasons.size)
  twin = emerge(id, Origin { ..game.fossil, seed: seed else game.fossil.seed }, grow(game.fossil))
  var brood = copy game.brood, seasons = copy game.seasons
  brood[id % 8] = twin
  drawer.offer(twin)
  seasons[id / 8 - 1].best = twin.likeness
  Pond { ..game, brood, drawer, seasons }
}

pub fn violet_beaten_by_pike() -> Pond { won_by(pike, won_by(violet, Pond(1), seed: 1)) }

fn roll(dragonflies: [Dragonfly]) -> Text {
  dragonflies.map(one => "{one.name()} {one.likeness}").join(", ")
}

fn females(pond: Pond) -> Text { roll(pond.founders.filter(one => one.sex() == :female)) }

test "the winner takes the place of the lowest of its sex, with its own wing and a new score" {
  won = won_by(violet, Pond(1))
  next = won.next()
  expect won.companion()?.name() == "Violet"
  expect roll(next.founders)
    == "Iris 437, Reed 530, Willow 442, Alder 460, Cress 453, Flint 528, Old Violet 331, Moss 359"
  expect grow(next.founders[6].origin).mesh == grow(won.fossil).mesh
  expect next == Pond { ..Pond(2), founders: next.founders }
}

test "the winner comes for one slate only, and an unwon slate brings nobody" {
  second = won_by(violet, Pond(1)).next()
  expect second.companion() is none and second.next() == Pond(3)
  expect roll(won_by(pike, second).next().founders)
    == "Iris 602, Old Pike 388, Willow 346, Alder 659, Cress 538, Flint 564, Tansy 572, Moss 504"
}

test "the later card goes on a tie, and a winner who's the best is the drawer's first" {
  expect roll([Pond(16).founders[0], Pond(16).founders[6]]) == "Iris 347, Tansy 347"
  next = won_by(marigold_2, Pond(15)).next()
  expect females(next) == "Iris 347, Willow 412, Cress 386, Old Marigold 2 436"
  expect roll(next.drawer.attempts) == "Old Marigold 2 436"
}

test "the winner is the closest in the drawer, and not the first to reach the goal" {
  won = violet_beaten_by_pike()
  expect won.drawer.attempts.filter(one => one.likeness >= 950).map(one => one.name())
    == ["Violet", "Pike"]
  expect roll(won.next().founders[6..]) == "Tansy 272, Old Pike 331"
}

test "the lowest stays if she alone has one of the fossil's genes, and the next lowest goes" {
  expect females(Pond(88)) == "Iris 335, Willow 272, Cress 420, Tansy 310"
  expect females(won_by(8, Pond(87)).next()) == "Iris 335, Willow 272, Cress 420, Old Lily 403"
}

// The fossil has the top form of every gene. Each female alone has that form of one of the first
// four.
fn with_no_female_to_spare() -> Stock {
  wild = List.filled_by(8, id => {
    origin_of(genome_of(List.filled_by(8, at => if at >= 4 or id == 2 * at { 4 } else { 0 })))
  })

  Stock { fossil: origin_of(genome_of([4; 8])), wild }
}

test "an only carrier can be replaced just by a winner who has that gene too" {
  stock = with_no_female_to_spare()
  plain = Dragonfly { id: violet, origin: origin_of(middling()), likeness: 1000 }
  expect stock.places_for(plain).is_empty()
  expect stock.places_for(Dragonfly { ..plain, id: pike }) == [1, 3, 5, 7]
  expect stock.places_for(Dragonfly { ..plain, origin: stock.wild[4] }) == [4]
}

// The fossils of slates 237,585 and 237,586 are 98% alike.
test "a winner who wins the next slate too comes along again, under the same name" {
  second = won_by(violet, Pond(237_585)).next()
  expect second.is_revived() and second.companion()?.name() == "Old Violet"
  expect second.next().founders.filter(one => one.won_last_slate()).map(one => one.name())
    == ["Old Violet"]
}

// This tries each of the winner's sex from the lowest up, until the pond would be read from a save.
fn founders_by_trial(won: Pond) -> List<Dragonfly> {
  (usual, winner) = (Pond(won.slate + 1), won.drawer.closest())
  for one in usual.founders.reversed().sorted_by(one => one.likeness) {
    if one.sex() != winner.sex() { continue }
    unscored = Dragonfly { ..one, origin: winner.origin, former_id: winner.id }
    if not is_read(altered(usual, one, unscored)) { continue }
    newcomer = Dragonfly {
      ..unscored,
      likeness: emerge(0, winner.origin, grow(usual.fossil)).likeness,
    }

    return usual.founders.map(other => if other == one { newcomer } else { other })
  }

  usual.founders
}

// From 87 on, these lead to slates where the lowest of one sex can't be spared.
test "the next pond agrees with trying each place in turn" {
  set_time_limit(120s)
  won = won_by(each(8, 9), Pond(each(2, 3, 4, 81, 87, 340, 825, 1194, 1263, 1707, 1861, 2203)))
  next = won.next()
  expect next.founders == founders_by_trial(won)
  expect next.fossil == Pond(next.slate).fossil and next.has_true_scores()
  expect next.drawer.attempts.map(one => one.likeness)
    == [next.founders.map(one => one.likeness).max() else 0]
}
