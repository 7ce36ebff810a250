// What's under the light table: all about the wing that's on it, or else how to play.
import ../game
import ../rules/dragonfly { Dragonfly }
import ../rules/likeness { percent, revival }
import ./regions { RegionList }
import ./trait_notes { TraitNotes }

pub view Report() {
  <section class="report" aria-label="Keeper's notes">
    if game.specimen is some(specimen) and game.specimen_wing is some(living) {
      <header>
        <h2>"{specimen.name()} {specimen.sex().sign}"</h2>
        <p class="history">{history(specimen)}</p>
        <p class="overall"><b>{percent(specimen.likeness)}</b>" likeness"</p>
      </header>
      <RegionList wing={living}/>
      <TraitNotes origin={specimen.origin}/>
    } else {
      <Story/>
    }
  </section>
}

fn history(one: Dragonfly) -> Text {
  youth = "Grew up at {one.origin.youth.celsius()} °C on {one.origin.youth.food_name()} food."
  if one.won_last_slate() { return "Won slate {game.current.slate - 1}. {youth}" }
  season = game.current.seasons.get(one.season() - 1) else return "From the starting pond. {youth}"
  (mother, father) = (game.current.name_of(season.mother), game.current.name_of(season.father))
  "Season {one.season()}, from {mother} and {father}. {youth}"
}

pub view Story() {
  <div class="story">
    <h2>"The slate split, and there it lay."</h2>
    <p class="lead">
      "No such wing has flown for ages, yet every gene that made it is still "
      "scattered through your pond. "
      "Gather them into one dragonfly, with a likeness of {revival / 10}%, and it will fly again."
    </p>
    <ol>
      <li>
        <h3>"Compare"</h3>
        "Pick any shed wing to lay it over the fossil. Each of its six regions is "
        "judged on its shape and the spacing of its cells."
      </li>
      <li>
        <h3>"Pair"</h3>
        "Choose a mother and a father. Each has two copies of every gene and "
        "passes on one, so look for a pair that mend each other's faults."
      </li>
      <li>
        <h3>"Rear"</h3>
        "Set the food and warmth that the nymphs grow up in. Those alter the fine "
        "mesh, which grows afresh in every wing."
      </li>
    </ol>
    <p class="tip">
      "The forecast gives a pair's odds for each trait, and says what would help where no young "
      "could match. A trait is in reach if the pair's descendants could, in some water."
    </p>
    <p class="tip">
      "When you leave a slate that you've won, its winner comes with you to the next pond."
    </p>
  </div>
}
