import json
import ../helpers { first_release }

// These pick a card by its place in a tray, as a keeper does.
type Move = pin(Tray, u8) | choose(Tray, u8) | breed
type Moves = List<Move> where it.size <= 24

fn ids(dragonflies: [Dragonfly]) -> List<Int> { dragonflies.map(one => Int(one.id)) }

fn picked(pond: Pond, tray: Tray, place: u8) -> Int {
  shown = ids(cards(pond, tray))
  shown[Int(place) % shown.size]
}

fn parent_ids(pond: Pond) -> List<Int> { ids([pond.mother, pond.father].filter_map(one => one)) }

test "the Pond tray agrees with a plain list of its cards, whatever the keeper does" (
  moves: Moves,
) {
  set_time_limit(120s)
  var pond = json.decode<Pond>(first_release)
  var model: List<Int> = [10, 18, 26, 23]
  for seed, move in moves {
    season = pond.seasons.size
    match move {
      :pin(tray, place) => _ = pond.toggle_kept(picked(pond, tray, place))
      :choose(tray, place) => pond.toggle_parent(picked(pond, tray, place))
      :breed => pond.breed(seed)
    }

    // Cards are added at the end, and the rest keep their order.
    (pinned, parents, filed) = (ids(pond.kept), parent_ids(pond), ids(pond.drawer.attempts))
    earlier = List.filled_by(8 * pond.seasons.size, id => id).filter(id => id >= 8)
    unfiled = earlier.filter(id => not filed.has(id))
    for id in pinned + parents { model.push_unique(id) }
    model.retain(id => pinned.has(id) or unfiled.has(id))
    if pond.seasons.size > season { model.retain(id => pinned.has(id) or parents.has(id)) }

    expect ids(cards(pond, :pond)) == model + [0, 1, 2, 3, 4, 5, 6, 7]
    everyone = Tray.all.flat_map(tray => cards(pond, tray))
    expect ids(everyone.filter(one => pond.is_leaving(one)))
      == model.filter(id => not pinned.has(id) and not parents.has(id))
    expect json.decode<Pond>(json.encode(pond)) == pond
  }
}
