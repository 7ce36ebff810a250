import json
import test_tabs { BrowserTab, css, in_row, open_blank_tab, open_tab }
import ../helpers { open_first_release, open_pond }
import ../rules/forecast {
  Pairing, cress_and_moss, fern_and_rowan, fossils_own, nearly_the_fossils_own,
}
import ../rules/pond { Pond }
import ../rules/save

with test_tabs

fn twin(tab: BrowserTab) -> Text { tab.texts(css(".twin p")).join("|") }

test "with a parent missing, the forecast asks for one" {
  tab = open_pond(Pond(4))
  expect twin(tab) == "Choose a mother and a father to see the odds."
  tab.click("Cress as mother")
  expect twin(tab) == "Choose a father to see the odds."
  tab.click("Moss as father")
  expect twin(tab) == "No twin from this brood"
  expect tab.has_text(css(".twin"), "A wing can win without being a twin.")
  tab.click("Cress as mother")
  expect twin(tab) == "Choose a mother to see the odds."
}

// The first release's game, with these genes in Fern and Rowan. They keep their scores, which the
// checksum vouches for.
fn open_with_parents(pairing: Pairing) -> BrowserTab {
  pond = fern_and_rowan()
  var text = json.encode(pond)
  for (parent, genome) in [(pond.mother, pairing.mother), (pond.father, pairing.father)] {
    one = parent else panic("a parent is missing")
    text = text.replace(json.encode(one.origin.genome), json.encode(genome))
  }

  tab = open_blank_tab()
  tab.store(:local, "pond", save.write(json.decode<Pond>(text)))
  tab.visit("/")
  tab
}

test "the twin's chance is given for one young and for the brood, in the chosen water" {
  expect twin(open_with_parents(fossils_own(Pond(2).fossil)))
    == "A twin: 1 in 1. At least one in the brood: 100.0%"
  tab = open_with_parents(nearly_the_fossils_own())
  expect twin(tab) == "A twin: 1 in 16. At least one in the brood: 40.3%"
  expect tab.has_text(css(".twin"), "A wing can win without being a twin.")
  tab.type("Warmth", "3")
  expect twin(tab) == "No twin from this brood"
}

test "a rare twin has a comma in its odds, and never 0.0%" {
  (wrong_copies, one, brood) =
    each((1, "1 in 2", "99.6%"), (12, "1 in 4,096", "0.1%"), (13, "1 in 8,192", "under 0.1%"))

  // Each wrong copy halves the chance.
  var pairing = fossils_own(Pond(2).fossil)
  for i in 0..wrong_copies {
    edit parent = if i < 8 { pairing.mother } else { pairing.father }
    edit pair = parent.pairs[i % 8]
    pair.from_mother = if pair.from_father == 1 { 0 } else { 1 }
  }

  expect twin(open_with_parents(pairing)) == "A twin: {one}. At least one in the brood: {brood}"
}

fn open_forecast(tab: BrowserTab) -> BrowserTab {
  tab.click("Forecast")
  tab
}

// Each trait's name, and then its under, match and over.
fn odds(tab: BrowserTab) -> Text {
  (traits, counts) = (tab.texts(css(".forecast .trait-name")), tab.texts(css(".tally")))
  List.filled_by(traits.size, i => "{traits[i]} {counts[3 * i..3 * i + 3].join("")}").join(", ")
}

test "one click shows the odds for all nine traits, until a parent is missing" {
  tab = open_pond(cress_and_moss())
  expect odds(tab) == ""
  tab.click("Forecast")
  expect tab.texts(css(".forecast th"))[3..6] == ["Under", "Match", "Over"]
  expect odds(tab)
    == "length 400, breadth 112, heel 400, fork 112, reach 040, arch 004, cells 400, rim 400, grain 400"
  expect ["under", "match", "over"].map(kind => tab.count(css(".tally-{kind} i"))) == [22, 6, 8]
  tab.click("Moss as father")
  expect odds(tab) == "" and tab.texts(css(".forecast")) == ["Choose a father to see the odds."]
}

// What each row of beads says, and where its band is.
fn beads(tab: BrowserTab, selector: Str) -> Text {
  "{tab.name_of(css(selector))} at {tab.attribute(css("{selector} rect"), "x") else ""}"
}

test "the forecast shows each parent's copies against the fossil's, as their own notes do" {
  tab = open_forecast(open_pond(cress_and_moss()))
  for (name, column) in [("Cress", 2), ("Moss", 3)] {
    tab.click("Examine {name}")
    for i in 0..8 {
      noted = ".group:nth-child({i / 3 + 1}) .trait:nth-of-type({i % 3 + 1}) .beads"
      shown = ".forecast tr:nth-child({i + 1}) td:nth-child({column}) .beads"
      expect beads(tab, shown) == beads(tab, noted)
    }
  }
}

test "the odds follow the water and the parents, in every tab" {
  (tab, other) = (open_first_release(), open_forecast(open_tab("/")))
  expect odds(other)
    == "length 013, breadth 400, heel 022, fork 310, reach 004, arch 121, cells 013, rim 220, grain 040"
  tab.type("Food", "1")
  tab.type("Warmth", "3")
  expect odds(other).ends_with("cells 103, rim 220, grain 004")
  tab.click("Bryony as mother")
  expect odds(other) == odds(open_forecast(tab)) and odds(other).contains("breadth 310")
}
