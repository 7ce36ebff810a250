import test_tabs { css }
import ../helpers { open_first_release, open_paired, open_pond, raise }
import ../rules/dragonfly { name_of }
import ../rules/keeper { plan_season }
import ../rules/likeness { percent }
import ../rules/pond { Pond }
import ../rules/traits { Youth }

with test_tabs

test "the drawer has just the record wings, with the closest first" {
  tab = open_paired()
  var records: List<Text> = [tab.texts(css(".tray .score")).max() else ""]
  var tickets: List<Text> = ["wild"]
  for season in 1..=4 {
    raise(tab)
    best = tab.texts(css(".tray .score")).max() else ""
    expect tab.is_visible("closest yet") == (best > records[0])
    if best > records[0] {
      records.insert(0, best)
      tickets.insert(0, "season {season}")
    }
  }

  expect 1 < records.size < 5
  tab.click("Drawer")
  expect tab.texts(css(".tray .score")) == records
  expect tab.texts(css(".tray .ticket")) == tickets
}

test "a long game's drawer shows every record, each with its own season, parents and water" {
  set_time_limit(120s)
  var played = Pond(2)
  for seed in 0..12 {
    plan_season(edit played)
    played.set_water(Youth { food: played.water.food, warmth: 1 + seed % 2 })
    played.breed(seed)
  }

  records = played.drawer.attempts.reversed()
  expect records.size >= 6
  tab = open_pond(played)
  tab.click("Drawer")
  expect tab.texts(css(".tray .score")) == records.map(one => percent(one.likeness))
  for one in records[..records.size - 1] {
    tab.click("Examine {one.name()}")
    number = one.id / 8
    (mother, father) = (played.seasons[number - 1].mother, played.seasons[number - 1].father)
    expect tab.texts(css(".history")) == [
      "Season {number}, from {name_of(mother)} and {name_of(father)}. "
        + "Grew up at {if number % 2 == 1 { 17 } else { 20 }} °C on fair food.",
    ]
  }
}

test "a pinned dragonfly stays in the pond until it's let go, even from the light table" {
  tab = open_paired()
  raise(tab)
  tab.click("Keep Rush")
  raise(tab)
  tab.click("Pond")
  expect tab.count(css(".tray .name")) == 9
  tab.click("Examine Rush")
  expect tab.texts(css(".report h2")) == ["Rush ♂"]
  tab.click("Keep Rush")
  expect tab.count(css(".tray .name")) == 8
  expect tab.count(css(".fossil")) == 1
}

test "a ninth can't be pinned, and the page says why" {
  tab = open_paired()
  raise(tab)
  for name in "Lily Rush Fern Tarn Myrtle Sedge Mint Heron".words() { tab.click("Keep {name}") }
  raise(tab)
  tab.click("Keep Hazel")
  expect tab.is_visible("The pond has room to keep 8. Let one go first.")
  expect tab.attribute("Keep Hazel", "aria-pressed") == "false"
}

test "one click doesn't lose a dragonfly of an earlier brood" {
  (click, name) = each(("Keep Violet", "Violet"), ("Reed as father", "Rowan"))
  tab = open_first_release()
  tab.click("Pond")
  tab.click(click)
  expect tab.is_visible("Examine {name}")
}
