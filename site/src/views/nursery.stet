// Where the next brood is planned: its parents, and the water that it will grow up in.
import browser
import ../game
import ../rules/dragonfly { Dragonfly, Sex }
import ../rules/traits { Setting, Step, Youth }
import ./forecast { ForecastButton, TwinChance }

pub view Nursery() {
  <section class="nursery" aria-label="The next brood">
    <header>
      <h2>"Season {game.current.seasons.size + 1}"</h2>
      <p class="pair"><Parent sex={:female}/>" × "<Parent sex={:male}/></p>
    </header>
    <Water water={game.shown_water}/>
    <TwinChance/>
    <div class="actions">
      <button
        class="primary"
        disabled={game.pairing is none}
        on.click={game.breed(event.time_stamp)}
      >
        "Raise a brood"
      </button>
      <ForecastButton/>
    </div>
  </section>
}

view Parent(sex: Sex) {
  if game.current.parent(sex) is some(parent) {
    <Name one={parent}/>
  } else {
    <i>"choose a {sex.role}"</i>
  }
}

view Name(one: Dragonfly) {
  // One from the starting pond is also found in its tray, where it can be chosen as a parent.
  fn show() {
    game.examine(one.id)
    if one.season() == 0 { game.open_tray(:pond) }
  }

  <button class="link" on.click={show()}>{one.name()}</button>
}

view Water(water: Youth) {
  <div class="water">
    <Slider name="Food" reading={water.food_name()} step={water.food} setting_at={food_at}>
      <span>"coarse cells"</span><span>"fine"</span>
    </Slider>
    <Slider name="Warmth" reading="{water.celsius()} °C" step={water.warmth} setting_at={warmth_at}>
      <span>"upright grain"</span><span>"drawn out"</span>
    </Slider>
  </div>
}

fn food_at(step: Step) -> Setting { :food(step) }

fn warmth_at(step: Step) -> Setting { :warmth(step) }

type Finger = away | down(tried: Setting?) | scrolling

// The browser moves a slider as soon as a finger lands on it, before it can tell whether that
// finger has come to scroll. So a finger's setting is only tried until it lifts.
view Slider(
  name: Str,
  reading: Str,
  step: Step,
  setting_at: fn(Step) -> Setting,
  children: view(),
) {
  var finger = Finger.away

  fn slide(setting: Setting) {
    match @finger {
      :away => game.adjust_water(setting)
      :down(_) => {
        @finger = :down(setting)
        game.try_water(setting)
      }
      :scrolling => {}
    }
  }

  fn end_trial(next: Finger) {
    @finger = next
    game.try_water(none)
  }

  <label
    on.mount={
      // A touch can't be canceled if it stops a page that's still gliding.
      element.on_touchstart(
        touch => @finger = if touch.cancelable { :down(none) } else { :scrolling },
        passive: false,
      )
    }
    on.pointercancel={if @finger != :away { end_trial(:scrolling) }}
    on.touchcancel={end_trial(:away)}
    on.touchend={
      if @finger is :down(some(setting)) { game.adjust_water(setting) }
      end_trial(:away)
    }
  >
    <span>"{name} " <b>{reading}</b></span>
    <input
      type="range"
      min="0"
      max="4"
      aria-label={name}
      aria-valuetext={reading}
      value={step}
      on.input={slide(setting_at(value))}
    />
    <small>children()</small>
  </label>
}
