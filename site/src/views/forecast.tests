import json
import test_tabs { BrowserTab, css, open_blank_tab }
import ../helpers { open_pond }
import ../rules/forecast { Pairing, fern_and_rowan, fossils_own, nearly_the_fossils_own }
import ../rules/pond { Pond }
import ../rules/save

with test_tabs

fn twin(tab: BrowserTab) -> Text { tab.texts(css(".twin p")).join("|") }

test "with a parent missing, the forecast asks for one" {
  tab = open_pond(Pond(4))
  expect twin(tab) == "Choose a mother and a father to see the odds."
  tab.click("Cress as mother")
  expect twin(tab) == "Choose a father to see the odds."
  tab.click("Moss as father")
  expect twin(tab) == "No twin from this brood"
  expect tab.has_text(css(".twin"), "A wing can win without being a twin.")
  tab.click("Cress as mother")
  expect twin(tab) == "Choose a mother to see the odds."
}

// The first release's game, with these genes in Fern and Rowan. They keep their scores, which the
// checksum vouches for.
fn open_with_parents(pairing: Pairing) -> BrowserTab {
  pond = fern_and_rowan()
  var text = json.encode(pond)
  for (parent, genome) in [(pond.mother, pairing.mother), (pond.father, pairing.father)] {
    one = parent else panic("a parent is missing")
    text = text.replace(json.encode(one.origin.genome), json.encode(genome))
  }

  tab = open_blank_tab()
  tab.store(:local, "pond", save.write(json.decode<Pond>(text)))
  tab.visit("/")
  tab
}

test "the twin's chance is given for one young and for the brood, in the chosen water" {
  expect twin(open_with_parents(fossils_own(Pond(2).fossil)))
    == "A twin: 1 in 1. At least one in the brood: 100.0%"
  tab = open_with_parents(nearly_the_fossils_own())
  expect twin(tab) == "A twin: 1 in 16. At least one in the brood: 40.3%"
  expect tab.has_text(css(".twin"), "A wing can win without being a twin.")
  tab.type("Warmth", "3")
  expect twin(tab) == "No twin from this brood"
}

test "a rare twin has a comma in its odds, and never 0.0%" {
  (wrong_copies, one, brood) =
    each((1, "1 in 2", "99.6%"), (12, "1 in 4,096", "0.1%"), (13, "1 in 8,192", "under 0.1%"))

  // Each wrong copy halves the chance.
  var pairing = fossils_own(Pond(2).fossil)
  for i in 0..wrong_copies {
    edit parent = if i < 8 { pairing.mother } else { pairing.father }
    edit pair = parent.pairs[i % 8]
    pair.from_mother = if pair.from_father == 1 { 0 } else { 1 }
  }

  expect twin(open_with_parents(pairing)) == "A twin: {one}. At least one in the brood: {brood}"
}
