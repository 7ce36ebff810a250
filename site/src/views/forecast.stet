// What the chosen pair could give, in the chosen water.
import fields
import extra/data_table
import ../game
import ../rules/dragonfly { Sex }
import ../rules/forecast { Pairing, chance_in_brood }
import ../rules/genes { Genome }
import ../rules/likeness { percent }
import ../rules/traits { Trait }
import ./trait_notes { Beads, TraitName }

pub view TwinChance() {
  <div class="twin" role="status">
    if game.pairing is some(pairing) {
      if pairing.twin_rarity(game.current.water) is some(rarity) {
        <p>
          "A twin: " <b>"1 in {rarity.with_commas()}"</b> ". "
          "At least one in the brood: " <b>{brood_chance(rarity)}</b>
        </p>
      } else {
        <p><b>"No twin from this brood"</b></p>
      }
      <small>"A twin matches in all nine. A wing can win without being a twin."</small>
    } else {
      <p>{request_for_parents()}</p>
    }
  </div>
}

fn brood_chance(rarity: Int) -> Text {
  chance = chance_in_brood(rarity)
  if chance == 0 { "under 0.1%" } else { percent(chance) }
}

fn request_for_parents() -> Text {
  missing = Sex.all.filter(sex => game.current.parent(sex) is none)
  "Choose {missing.map(sex => "a {sex.role}").join(" and ")} to see the odds."
}

// This only matters on a wide screen. In one column, the forecast always follows the water.
var is_open = false

pub view ForecastButton() {
  fn toggle() {
    @is_open = not @is_open
    if @is_open { Window.scroll("html", 0, 0) }
  }

  <button class="opener" aria-expanded={@is_open} aria-controls="forecast" on.click={toggle()}>
    "Forecast"
  </button>
}

pub view Forecast() {
  <section
    id="forecast"
    class="forecast"
    class.open={@is_open}
    aria-label="The pair's forecast"
    tabindex="-1"
  >
    if game.pairing is some(pairing) {
      <header>
        <h2>"Of every four young"</h2>
        <small>
          "The beads are a parent's two copies of a gene, and the band is the fossil's."
        </small>
      </header>
      <OddsTable pairing={pairing}/>
    } else {
      <p>{request_for_parents()}</p>
    }
  </section>
}

data Line { of: Trait }
Line is fields.Fields

fn column(field: Str, label: Str) -> data_table.Column {
  data_table.column(field, label, sortable: false, has_data: false)
}

view OddsTable(pairing: Pairing) {
  live columns = [
    column("name", "Trait"),
    column("mother", "Mother"),
    column("father", "Father"),
    column("under", "Under"),
    column("match", "Match"),
    column("over", "Over"),
  ]
  live table = data_table.table(Trait.all.map(of => Line { of }), line => line.of.name, @columns)

  <data_table.Table table={@table} label="Odds for each trait" cards={false}>
    view cell(line, field) {
      odds = pairing.odds(line.of, game.current.water)
      match field {
        "name" => <TraitName of={line.of}/>
        "mother" => <Copies of={line.of} genome={pairing.mother}/>
        "father" => <Copies of={line.of} genome={pairing.father}/>
        "under" => <Tally count={odds.under} shape="under"/>
        "match" => <Tally count={odds.matching} shape="match"/>
        else => <Tally count={odds.over} shape="over"/>
      }
    }
  </data_table.Table>
}

view Copies(of: Trait, genome: Genome) {
  if of.gene is some(gene) {
    <Beads of={of} gene={gene} genome={genome}/>
  } else {
    <small>"no gene"</small>
  }
}

// A number of young, with a mark for each. The marks' shape tells the columns apart.
view Tally(count: Int, shape: Literal) {
  <span class="tally tally-{shape}" class.nobody={count == 0}>
    "{count}"
    for i in 0..count { <i></i> }
  </span>
}
