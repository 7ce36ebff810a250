import test_tabs { BrowserTab, css, open_tab }
import ../helpers { closed_loops, open_paired, path_of, raise }
import ../rules/likeness { judge }
import ../rules/pond { Pond }
import ../rules/wing { grow }

with test_tabs

// Reads "64.2%" as 642, and "80 cells" as 80.
fn figures(tab: BrowserTab, selector: Str) -> List<Int> {
  tab.texts(css(selector))
    .filter_map(text => text.replace(".", "").replace("%", "").replace(" cells", "").to_int())
}

test "the story gives way to a report on the chosen wing" {
  tab = open_tab("/")
  expect tab.texts(css(".report h2")) == ["The slate split, and there it lay."]
  tab.click("Examine Alder")
  expect tab.texts(css(".report h2")) == ["Alder ♂"]
  expect tab.texts(css(".history")) == ["From the starting pond. Grew up at 20 °C on fair food."]
}

test "the regions' figures add up to the wing's" {
  tab = open_tab("/")
  tab.click("Examine Alder")
  verdicts = judge(grow(Pond(1).founders[3].origin), grow(Pond(1).fossil))
  (shapes, spacings) = (figures(tab, ".regions .shape"), figures(tab, ".regions .spacing"))
  expect shapes == verdicts.map(verdict => Int(verdict.shape))
  expect spacings == verdicts.map(verdict => Int(verdict.spacing))
  totals = figures(tab, ".regions .total")
  expect totals == List.filled_by(6, i => (2 * shapes[i] + spacings[i]) / 3)
  expect figures(tab, ".overall b") == [totals.sum() / 6]
  expect figures(tab, ".on-table .score") == [totals.sum() / 6]
  expect figures(tab, ".regions .count").sum() == tab.count(css(".living .cell"))
}

test "each bred wing's score is the mean of the regions that the page shows for it" {
  tab = open_paired()
  raise(tab)
  for name in "Lily Rush Fern Tarn Myrtle Sedge Mint Heron".words() {
    tab.click("Examine {name}")
    mean = figures(tab, ".regions .total").sum() / 6
    expect figures(tab, ".overall b") == [mean] and figures(tab, ".on-table .score") == [mean]
    expect figures(tab, ".regions .count").sum() == tab.count(css(".living .cell"))
  }
}

test "the map of regions agrees with their list" {
  tab = open_tab("/")
  tab.click("Examine Tansy")
  tab.click("Regions")
  expect figures(tab, ".tag .figure") == figures(tab, ".regions .total")
  drawn = List.filled_by(6, i => closed_loops(path_of(tab, ".patch:nth-of-type({i + 1})")))
  expect drawn == figures(tab, ".regions .count")
}

test "each region is named, and has a bar as long as its likeness" {
  tab = open_tab("/")
  tab.click("Examine Reed")
  expect tab.texts(css(".regions h3")).join(", ")
    == "Leading edge, Tip, Outer field, Middle field, Inner field, Heel"
  for i, total in figures(tab, ".regions .total") {
    expect tab.attribute(css(".regions li:nth-child({i + 1}) rect"), "width") == "{total}"
  }
}
