import fields
import extra/data_table
import ../rules/likeness { Score, percent }
import ../rules/pond { Pond }

data Entry { season: Int, parents: Text, water: Text, best: Score }
Entry is fields.Fields

fn entry(pond: Pond, number: Int) -> Entry {
  season = pond.seasons[number - 1]
  Entry {
    season: number,
    parents: "{pond.name_of(season.mother)} × {pond.name_of(season.father)}",
    water: "{season.water.food_name()}, {season.water.celsius()} °C",
    best: season.best,
  }
}

pub view Logbook(pond: Pond) {
  live entries = List.filled_by(pond.seasons.size, i => entry(pond, i + 1)).reversed()
  live columns = [
    data_table.column("season", "Season"),
    data_table.column("parents", "Parents", sortable: false),
    data_table.column("water", "Water", sortable: false),
    data_table.column("best", "Closest wing", numeric: true),
  ]
  live table = data_table.table(@entries, row => "{row.season}", @columns, is_paged: false)

  <data_table.Table
    table={@table}
    label="Seasons"
    empty="Raise a brood, and it will be written here."
    style.max-height="60vh"
  >
    view cell(row, field) {
      if field == "best" { {percent(row.best)} } else { {@table.cell_text(row, field)} }
    }
  </data_table.Table>
}
