import json
import test_tabs { BoundingBox, BrowserTab, css, in_row, open_blank_tab, open_tab, wait }
import ../helpers { is_within, open_first_release, open_pond, raise, whole_cards, window }
import ../rules/forecast {
  Pairing, cress_and_moss, fern_and_rowan, fossils_own, nearly_the_fossils_own,
}
import ../rules/pond { Pond }
import ../rules/save

with test_tabs

fn twin(tab: BrowserTab) -> Text { tab.texts(css(".twin p")).join("|") }

test "with a parent missing, the forecast asks for one" {
  tab = open_pond(Pond(4))
  expect twin(tab) == "Choose a mother and a father to see the odds."
  tab.click("Cress as mother")
  expect twin(tab) == "Choose a father to see the odds."
  tab.click("Moss as father")
  expect twin(tab) == "No twin from this brood, with 2 traits out of reach"
  expect tab.has_text(css(".twin"), "A wing can win without being a twin.")
  tab.click("Cress as mother")
  expect twin(tab) == "Choose a mother to see the odds."
}

// The first release's game, with these genes in Fern and Rowan. They keep their scores, which the
// checksum vouches for.
fn open_with_parents(pairing: Pairing) -> BrowserTab {
  pond = fern_and_rowan()
  var text = json.encode(pond)
  for (parent, genome) in [(pond.mother, pairing.mother), (pond.father, pairing.father)] {
    one = parent else panic("a parent is missing")
    text = text.replace(json.encode(one.origin.genome), json.encode(genome))
  }

  tab = open_blank_tab()
  tab.store(:local, "pond", save.write(json.decode<Pond>(text)))
  tab.visit("/")
  tab
}

test "the twin's chance is given for one young and for the brood, in the chosen water" {
  expect twin(open_with_parents(fossils_own(Pond(2).fossil)))
    == "A twin: 1 in 1. At least one in the brood: 100.0%"
  tab = open_with_parents(nearly_the_fossils_own())
  expect twin(tab) == "A twin: 1 in 16. At least one in the brood: 40.3%"
  expect tab.has_text(css(".twin"), "A wing can win without being a twin.")
  tab.type("Warmth", "3")
  expect twin(tab) == "No twin from this brood"
}

test "a rare twin has a comma in its odds, and never 0.0%" {
  (wrong_copies, one, brood) =
    each((1, "1 in 2", "99.6%"), (12, "1 in 4,096", "0.1%"), (13, "1 in 8,192", "under 0.1%"))

  // Each wrong copy halves the chance.
  var pairing = fossils_own(Pond(2).fossil)
  for i in 0..wrong_copies {
    edit parent = if i < 8 { pairing.mother } else { pairing.father }
    edit pair = parent.pairs[i % 8]
    pair.from_mother = if pair.from_father == 1 { 0 } else { 1 }
  }

  expect twin(open_with_parents(pairing)) == "A twin: {one}. At least one in the brood: {brood}"
}

fn open_forecast(tab: BrowserTab) -> BrowserTab {
  tab.click("Forecast")
  tab
}

// Each trait's name, and then its under, match and over.
fn odds(tab: BrowserTab) -> Text {
  (traits, counts) = (tab.texts(css(".forecast .trait-name")), tab.texts(css(".tally")))
  List.filled_by(traits.size, i => "{traits[i]} {counts[3 * i..3 * i + 3].join("")}").join(", ")
}

test "one click shows the odds for all nine traits, until a parent is missing" {
  tab = open_pond(cress_and_moss())
  expect odds(tab) == ""
  tab.click("Forecast")
  expect tab.texts(css(".forecast th"))[3..6] == ["Under", "Match", "Over"]
  expect odds(tab)
    == "length 400, breadth 112, heel 400, fork 112, reach 040, arch 004, cells 400, rim 400, grain 400"
  expect ["under", "match", "over"].map(kind => tab.count(css(".tally-{kind} i"))) == [22, 6, 8]
  tab.click("Moss as father")
  expect odds(tab) == "" and tab.texts(css(".forecast")) == ["Choose a father to see the odds."]
}

// What each row of beads says, and where its band is.
fn beads(tab: BrowserTab, selector: Str) -> Text {
  "{tab.name_of(css(selector))} at {tab.attribute(css("{selector} rect"), "x") else ""}"
}

test "the forecast shows each parent's copies against the fossil's, as their own notes do" {
  tab = open_forecast(open_pond(cress_and_moss()))
  for (name, column) in [("Cress", 2), ("Moss", 3)] {
    tab.click("Examine {name}")
    for i in 0..8 {
      noted = ".group:nth-child({i / 3 + 1}) .trait:nth-of-type({i % 3 + 1}) .beads"
      shown = ".forecast tr:nth-child({i + 1}) td:nth-child({column}) .beads"
      expect beads(tab, shown) == beads(tab, noted)
    }
  }
}

test "the odds follow the water and the parents, in every tab" {
  (tab, other) = (open_first_release(), open_forecast(open_tab("/")))
  expect odds(other)
    == "length 013, breadth 400, heel 022, fork 310, reach 004, arch 121, cells 013, rim 220, grain 040"
  tab.type("Food", "1")
  tab.type("Warmth", "3")
  expect odds(other).ends_with("cells 103, rim 220, grain 004")
  tab.click("Bryony as mother")
  expect odds(other) == odds(open_forecast(tab)) and odds(other).contains("breadth 310")
}

// Each trait that has a reason, followed by that reason.
fn reasons(tab: BrowserTab) -> List<Text> {
  (traits, why) = (tab.texts(css("tr:has(.reason) .trait-name")), tab.texts(css(".reason")))
  List.filled_by(why.size, i => "{traits[i]}: {why[i]}")
}

test "each trait that no young could match has a reason, and one click changes the water" {
  tab = open_forecast(open_pond(cress_and_moss()))
  lasting: List<Text> = [
    "length: Out of reach. Try Iris (44.5%)",
    "heel: In a later brood",
    "arch: In a later brood",
    "cells: Out of reach. Try Willow (35.9%), Alder (26.7%), Tansy (25.7%)",
    "rim: In a later brood",
  ]

  expect reasons(tab) == lasting + ["grain: Change the water: 26 °C"]
  tab.click("26 °C")
  expect tab.texts(css(".water b")) == ["fair", "26 °C"] and tab.value("Warmth") == "4"
  expect odds(tab).ends_with("grain 040") and reasons(tab) == lasting
  tab.click("Iris as mother")
  expect odds(tab).starts_with("length 400") and reasons(tab)[0] == "length: In a later brood"
  expect reasons(tab).filter(why => why.contains("Out of reach")) == [lasting[3]]
}

test "the food that's offered leaves the warmth alone" {
  (food, cells) = each(("1", "cells 103"), ("3", "cells 004"))
  tab = open_forecast(open_first_release())
  expect reasons(tab) == ["breadth: In a later brood", "reach: In a later brood"]
  tab.type("Food", food)
  tab.type("Warmth", "0")
  expect odds(tab).contains(cells) and reasons(tab)[2] == "cells: Change the water: scarce food"
  tab.click("scarce food")
  expect tab.texts(css(".water b")) == ["scarce", "14 °C"] and odds(tab).contains("cells 121")
}

test "two tabs that each take an offer at once get both" {
  (one, other) = (open_forecast(open_first_release()), open_forecast(open_tab("/")))
  one.type("Food", "3")
  one.type("Warmth", "0")
  one.click("scarce food")
  other.click("20 °C")
  wait(1s)
  for tab in [one, other] { expect tab.texts(css(".water b")) == ["scarce", "20 °C"] }
}

fn open_tray(tab: BrowserTab) -> Text { tab.texts(css(`[role="tab"][aria-selected="true"]`))[0] }

test "a carrier's name examines it and opens its tray, and the parents stay" {
  tab = open_forecast(open_first_release())
  tab.click("Pond")
  tab.click("Violet as mother")
  expect reasons(tab).has("reach: Out of reach. Try Bryony (63.8%), Pike (60.4%), Beck (59.9%)")
  tab.click(in_row("reach", "Bryony"))
  expect open_tray(tab) == "Brood" and tab.has_text(css(".living-key"), "Bryony")
  expect tab.texts(css(".on-table .in-reach")) == ["9 of 9 in reach"]
  expect tab.texts(css(".pair")) == ["Violet × Rowan"]
}

test "a carrier may be in the drawer, and one who's leaving still has a figure" {
  tab = open_forecast(open_first_release())
  tab.click("Pond")
  tab.click("Reed as father")
  expect reasons(tab)
    .has("breadth: Out of reach. Try Clover (66.6%), Bryony (63.8%), Pearl (62.1%)")
  expect tab.texts(css(".slide:has(.leaving) :is(.name, .in-reach)"))
    == ["Rowan ♂", "9 of 9 in reach"]
  tab.click(in_row("breadth", "Clover"))
  expect open_tray(tab) == "Drawer" and tab.texts(css(".on-table .name")) == ["Clover ♀"]
}

test "a carrier from the starting pond is found in the Pond tray" {
  tab = open_forecast(open_pond(cress_and_moss()))
  raise(tab)
  tab.click("Willow")
  expect open_tray(tab) == "Pond" and tab.texts(css(".report h2")) == ["Willow ♀"]
}

test "the open tray stays open if it has the carrier's card" {
  tab = open_forecast(open_first_release())
  for click in ["Keep Bryony", "Pond", "Reed as father", "Brood"] { tab.click(click) }
  tab.click(in_row("breadth", "Bryony"))
  expect open_tray(tab) == "Brood" and tab.texts(css(".on-table .name")) == ["Bryony ♀"]
}

fn open_with_carriers_leaving() -> BrowserTab {
  tab = open_forecast(open_first_release())
  for click in ["Keep Bryony", "Pond", "Willow as mother", "Reed as father"] { tab.click(click) }
  raise(tab)
  for click in ["Pond", "Keep Bryony", "Keep Violet", "Brood"] { tab.click(click) }
  tab
}

test "a carrier who's leaving is marked, and is no longer named once it has gone" {
  tab = open_with_carriers_leaving()
  breadth = "breadth: Out of reach. Try Clover (66.6%), "
  expect reasons(tab).has(breadth + "Bryony (63.8%) leaving, Violet (53.1%) leaving")
  tab.click(in_row("breadth", "Bryony"))
  expect tab.texts(css(".on-table :is(.leaving, .name)")) == ["leaving", "Bryony ♀"]
  raise(tab)
  expect reasons(tab).has(breadth + "Flint (52.8%), Cress (45.3%)")
}

fn are_in_view(tab: BrowserTab, selector: Str, screen: BoundingBox) -> Bool {
  tab.bounding_boxes(css(selector)).all(box => is_within(box, screen))
}

const controls = ".water, .twin, .actions button"

test "on a laptop, the water, the twin's chance and the button are in view however it's scrolled" {
  set_time_limit(120s)
  (width, height) = each((1280, 800), (1366, 650))
  tab = open_first_release()
  tab.resize(width, height)
  for click in [
    "Pond", "Drawer", "Examine Clover", "Forecast", "Brood", "Ivy as mother", "Ivy as mother",
  ] {
    tab.click(click)
    for distance in [2000.0, -2000.0] {
      tab.scroll_by(css(".nursery h2"), 0.0, distance)
      expect are_in_view(tab, controls, window(width, height))
    }
  }
}

test "on a laptop, one click shows the whole forecast with the controls and four cards" {
  set_time_limit(120s)
  (width, height) = each((1280, 800), (1366, 650))
  (tab, screen) = (open_pond(cress_and_moss()), window(width, height))
  tab.resize(width, height)
  tab.click("Examine Iris")
  tab.scroll_by(css(".nursery h2"), 0.0, 2000.0)
  tab.click("Forecast")
  expect tab.count(css(".forecast .trait-name")) == 9 and tab.count(css(".carrier")) == 4
  expect are_in_view(tab, ".light-table, .forecast, .forecast td, .carrier, {controls}", screen)
  expect whole_cards(tab, ".slide", screen) >= if height == 800 { 8 } else { 4 }
}

// Four traits are out of reach for Willow and Reed, and each names Bryony or Violet, who are
// leaving.
test "the forecast still fits a laptop when its reasons take two lines, in any tray" {
  set_time_limit(120s)
  (width, height) = each((1280, 800), (1366, 650))
  (tab, screen) = (open_with_carriers_leaving(), window(width, height))
  tab.resize(width, height)
  expect tab.count(css(".reason:has(em)")) == 4
  for tray in ["Pond", "Brood", "Drawer"] {
    tab.click(tray)
    expect are_in_view(tab, ".light-table, .forecast, .carrier, {controls}", screen)
    expect whole_cards(tab, ".slide", screen) >= min(4, tab.count(css(".slide")))
  }
}

test "a carrier's card is brought into view, from wherever its name is" {
  set_time_limit(120s)
  (width, height) = each((1366, 650), (390, 800))
  tab = open_forecast(open_first_release())
  tab.resize(width, height)
  for click in ["Pond", "Violet as mother"] { tab.click(click) }
  for name in ["Pike", "Beck", "Bryony"] {
    tab.click(in_row("reach", name))
    expect tab.has_text(css(".on-table"), name)
    expect whole_cards(tab, ".on-table", window(width, height)) == 1
  }
}

test "on a phone, the forecast follows the water, and nothing in it is small or spills out" {
  tab = open_pond(cress_and_moss())
  tab.resize(each(320, 390), 800)
  (nursery, forecast) = (tab.bounding_box(css(".nursery")), tab.bounding_box(css(".forecast")))
  expect 0.0 < forecast.y - (nursery.y + nursery.height) < 20.0
  expect tab.count(css(".tally")) == 27 and tab.count(css(".reason")) == 6
  expect not tab.overflows_horizontally(css("html, .twin, .forecast, .forecast :is(div, td)"))

  // A line of 11-pixel type is over 12 pixels high.
  lines = tab.bounding_boxes(
    css(":is(.twin, .forecast) :is(small, b, .trait-name, .tally, .carrier), .in-reach")
  )
  expect lines.all(line => line.height >= 12.0)
}
