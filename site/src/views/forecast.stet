// What the chosen pair could give, in the chosen water.
import ../game
import ../rules/dragonfly { Sex }
import ../rules/forecast { chance_in_brood }
import ../rules/likeness { percent }

pub view TwinChance() {
  <div class="twin" role="status">
    if game.pairing is some(pairing) {
      if pairing.twin_rarity(game.current.water) is some(rarity) {
        <p>
          "A twin: " <b>"1 in {rarity.with_commas()}"</b> ". "
          "At least one in the brood: " <b>{brood_chance(rarity)}</b>
        </p>
      } else {
        <p><b>"No twin from this brood"</b></p>
      }
      <small>"A twin matches in all nine. A wing can win without being a twin."</small>
    } else {
      <p>{request_for_parents()}</p>
    }
  </div>
}

fn brood_chance(rarity: Int) -> Text {
  chance = chance_in_brood(rarity)
  if chance == 0 { "under 0.1%" } else { percent(chance) }
}

fn request_for_parents() -> Text {
  missing = Sex.all.filter(sex => game.current.parent(sex) is none)
  "Choose {missing.map(sex => "a {sex.role}").join(" and ")} to see the odds."
}
