// What the chosen pair could give, in the chosen water.
import fields
import extra/data_table
import ../game
import ../rules/advice { best_carriers, is_in_reach, obstacle }
import ../rules/dragonfly { Sex }
import ../rules/forecast { Pairing, chance_in_brood }
import ../rules/genes { Gene, Genome }
import ../rules/likeness { percent }
import ../rules/traits { Setting, Trait }
import ./trait_notes { Beads, TraitName }

pub view TwinChance() {
  <div class="twin" role="status">
    if game.pairing is some(pairing) {
      if pairing.twin_rarity(game.shown_water) is some(rarity) {
        <p>
          "A twin: " <b>"1 in {rarity.with_commas()}"</b> ". "
          "At least one in the brood: " <b>{brood_chance(rarity)}</b>
        </p>
      } else {
        lost = Trait.all.count(of => not is_in_reach(of, pairing))
        <p>
          <b>"No twin from this brood"</b>
          if lost > 0 { ", with {lost.with_noun("trait", "traits")} out of reach" }
        </p>
      }
      <small>"A twin matches in all nine. A wing can win without being a twin."</small>
    } else {
      <p>{request_for_parents()}</p>
    }
  </div>
}

fn brood_chance(rarity: Int) -> Text {
  chance = chance_in_brood(rarity)
  if chance == 0 { "under 0.1%" } else { percent(chance) }
}

fn request_for_parents() -> Text {
  missing = Sex.all.filter(sex => game.current.parent(sex) is none)
  "Choose {missing.map(sex => "a {sex.role}").join(" and ")} to see the odds."
}

// This only matters on a wide screen. In one column, the forecast always follows the water.
var is_open = false

pub view ForecastButton() {
  fn toggle() {
    @is_open = not @is_open
    if @is_open { Window.scroll("html", 0, 0) }
  }

  <button class="opener" aria-expanded={@is_open} aria-controls="forecast" on.click={toggle()}>
    "Forecast"
  </button>
}

pub view Forecast() {
  <section
    id="forecast"
    class="forecast"
    class.open={@is_open}
    aria-label="The pair's forecast"
    tabindex="-1"
  >
    if game.pairing is some(pairing) {
      <header>
        <h2>"Forecast, out of four young"</h2>
        <small>"The beads are a parent's two copies. The band is the fossil's."</small>
      </header>
      <OddsTable pairing={pairing}/>
    } else {
      <p>{request_for_parents()}</p>
    }
  </section>
}

data Line { of: Trait }
Line is fields.Fields

fn column(field: Str, label: Str) -> data_table.Column {
  data_table.column(field, label, sortable: false, has_data: false)
}

view OddsTable(pairing: Pairing) {
  live columns = [
    column("name", "Trait"),
    column("mother", "Mother"),
    column("father", "Father"),
    column("under", "Under"),
    column("match", "Match"),
    column("over", "Over"),
    column("reason", "If none would match"),
  ]
  live table = data_table.table(Trait.all.map(of => Line { of }), line => line.of.name, @columns)

  <data_table.Table table={@table} label="Odds for each trait" cards={false}>
    view cell(line, field) {
      odds = pairing.odds(line.of, game.shown_water)
      match field {
        "name" => <TraitName of={line.of}/>
        "mother" => <Copies of={line.of} genome={pairing.mother}/>
        "father" => <Copies of={line.of} genome={pairing.father}/>
        "under" => <Tally count={odds.under} shape="under"/>
        "match" => <Tally count={odds.matching} shape="match"/>
        "over" => <Tally count={odds.over} shape="over"/>
        else => <Reason of={line.of} pairing={pairing}/>
      }
    }
  </data_table.Table>
}

view Copies(of: Trait, genome: Genome) {
  if of.gene is some(gene) {
    <Beads of={of} gene={gene} genome={genome}/>
  } else {
    <small>"no gene"</small>
  }
}

// A number of young, with a mark for each. The marks' shape tells the columns apart.
view Tally(count: Int, shape: Literal) {
  <span class="tally tally-{shape}" class.nobody={count == 0}>
    "{count}"
    for i in 0..count { <i></i> }
  </span>
}

view Reason(of: Trait, pairing: Pairing) {
  why = obstacle(of, pairing, game.shown_water) else return

  <p class="reason">
    match why {
      :water(setting) => {
        "Change the water: "
        <button class="link" on.click={game.adjust_water(setting)}>{setting_name(setting)}</button>
      }
      :later_brood => "In a later brood"
      :out_of_reach => {
        <b>"Out of reach."</b>
        if of.gene is some(gene) { <Carriers gene={gene}/> }
      }
    }
  </p>
}

fn setting_name(setting: Setting) -> Text {
  water = game.shown_water.adjusted(setting)
  match setting {
    :food(_) => "{water.food_name()} food"
    :warmth(_) => "{water.celsius()} °C"
  }
}

view Carriers(gene: Gene) {
  for i, one in best_carriers(game.current, gene) {
    if i == 0 { " Try " } else { ", " }
    <span class="carrier">
      <button class="link" on.click={game.show_card(one.id)}>{one.name()}</button>
      " ({percent(one.likeness)})"
      if game.current.is_leaving(one) { " " <em>"leaving"</em> }
    </span>
  }
}
