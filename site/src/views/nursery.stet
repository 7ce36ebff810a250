// Where the next brood is planned: its parents, and the water that it will grow up in.
import ../game
import ../rules/dragonfly { Dragonfly, Sex }
import ../rules/traits { Youth }
import ./forecast { ForecastButton, TwinChance }

pub view Nursery() {
  <section class="nursery" aria-label="The next brood">
    <header>
      <h2>"Season {game.current.seasons.size + 1}"</h2>
      <p class="pair"><Parent sex={:female}/>" × "<Parent sex={:male}/></p>
    </header>
    <Water water={game.current.water}/>
    <TwinChance/>
    <div class="actions">
      <button
        class="primary"
        disabled={game.pairing is none}
        on.click={game.breed(event.time_stamp)}
      >
        "Raise a brood"
      </button>
      <ForecastButton/>
    </div>
  </section>
}

view Parent(sex: Sex) {
  if game.current.parent(sex) is some(parent) {
    <Name one={parent}/>
  } else {
    <i>"choose a {sex.role}"</i>
  }
}

view Name(one: Dragonfly) {
  // One from the starting pond is also found in its tray, where it can be chosen as a parent.
  fn show() {
    game.examine(one.id)
    if one.season() == 0 { game.open_tray(:pond) }
  }

  <button class="link" on.click={show()}>{one.name()}</button>
}

view Water(water: Youth) {
  <div class="water">
    <label>
      <span>"Food " <b>{water.food_name()}</b></span>
      <input
        type="range"
        min="0"
        max="4"
        aria-label="Food"
        aria-valuetext={water.food_name()}
        value={water.food}
        on.input={game.adjust_water(:food(value))}
      />
      <small><span>"coarse cells"</span><span>"fine"</span></small>
    </label>
    <label>
      <span>"Warmth " <b>"{water.celsius()} °C"</b></span>
      <input
        type="range"
        min="0"
        max="4"
        aria-label="Warmth"
        aria-valuetext="{water.celsius()} °C"
        value={water.warmth}
        on.input={game.adjust_water(:warmth(value))}
      />
      <small><span>"upright grain"</span><span>"drawn out"</span></small>
    </label>
  </div>
}
