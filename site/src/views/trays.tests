import test_tabs { BrowserTab, css, open_tab, wait }
import ../helpers {
  is_within, open_first_release, open_paired, open_pond, raise, whole_cards, window,
}
import ../rules/dragonfly { name_of }
import ../rules/keeper { plan_season }
import ../rules/likeness { percent }
import ../rules/pond { Pond, marigold_2, won_by }
import ../rules/traits { Youth }

with test_tabs

test "the drawer has just the record wings, with the closest first" {
  tab = open_paired()
  var records: List<Text> = [tab.texts(css(".tray .score")).max() else ""]
  var tickets: List<Text> = ["wild"]
  for season in 1..=4 {
    raise(tab)
    best = tab.texts(css(".tray .score")).max() else ""
    expect tab.is_visible("closest yet") == (best > records[0])
    if best > records[0] {
      records.insert(0, best)
      tickets.insert(0, "season {season}")
    }
  }

  expect 1 < records.size < 5
  tab.click("Drawer")
  expect tab.texts(css(".tray .score")) == records
  expect tab.texts(css(".tray .ticket")) == tickets
}

test "a long game's drawer shows every record, each with its own season, parents and water" {
  set_time_limit(120s)
  var played = Pond(2)
  for seed in 0..12 {
    plan_season(edit played)
    played.set_water(Youth { food: played.water.food, warmth: 1 + seed % 2 })
    played.breed(seed)
  }

  records = played.drawer.attempts.reversed()
  expect records.size >= 6
  tab = open_pond(played)
  tab.click("Drawer")
  expect tab.texts(css(".tray .score")) == records.map(one => percent(one.likeness))
  for one in records[..records.size - 1] {
    tab.click("Examine {one.name()}")
    number = one.id / 8
    (mother, father) = (played.seasons[number - 1].mother, played.seasons[number - 1].father)
    expect tab.texts(css(".history")) == [
      "Season {number}, from {name_of(mother)} and {name_of(father)}. "
        + "Grew up at {if number % 2 == 1 { 17 } else { 20 }} °C on fair food.",
    ]
  }
}

test "a pinned dragonfly stays until it's let go and a brood is raised, even on the light table" {
  tab = open_paired()
  raise(tab)
  tab.click("Keep Rush")
  raise(tab)
  tab.click("Pond")
  expect tab.count(css(".tray .name")) == 9
  tab.click("Examine Rush")
  expect tab.texts(css(".report h2")) == ["Rush ♂"]
  tab.click("Keep Rush")
  expect tab.count(css(".tray .name")) == 9 and tab.count(css(".fossil")) == 0
  raise(open_tab("/"))
  expect tab.count(css(".tray .name")) == 8
  expect tab.count(css(".fossil")) == 1
}

test "a ninth can't be pinned, and the page says why" {
  tab = open_paired()
  raise(tab)
  for name in "Lily Rush Fern Tarn Myrtle Sedge Mint Heron".words() { tab.click("Keep {name}") }
  raise(tab)
  tab.click("Keep Hazel")
  expect tab.is_visible("The pond has room to keep 8. Let one go first.")
  expect tab.attribute("Keep Hazel", "aria-pressed") == "false"
}

test "one click doesn't lose a dragonfly of an earlier brood" {
  (click, name) = each(("Keep Violet", "Violet"), ("Reed as father", "Rowan"))
  tab = open_first_release()
  tab.click("Pond")
  tab.click(click)
  expect tab.is_visible("Examine {name}")
}

const starting_eight = "Iris Reed Willow Alder Cress Flint Tansy Moss"

fn names(tab: BrowserTab, selector: Str) -> Text {
  tab.texts(css(selector)).map(name => name.cut(' ').0).join(" ")
}

// Opens the tray, and reads the names on its cards.
fn cards_in(tab: BrowserTab, tray: Str) -> Text {
  tab.click(tray)
  names(tab, ".tray .name")
}

fn leaving(tab: BrowserTab) -> Text {
  tab.click("Pond")
  expect tab.texts(css(".leaving")).all(mark => mark == "leaving")
  names(tab, ".slide:has(.leaving) .name")
}

test "a parent from an earlier brood has a card in the Pond tray, with a pin" {
  tab = open_first_release()
  expect cards_in(tab, "Pond") == "Fern Violet Ivy Rowan {starting_eight}" and leaving(tab) == ""
  expect tab.texts(css(".tray .score"))[..4] == ["58.9%", "53.1%", "44.1%", "50.5%"]
  tab.click("Keep Rowan")
  tab.click("Reed as father")
  expect cards_in(tab, "Pond") == "Fern Violet Ivy Rowan {starting_eight}" and leaving(tab) == ""
}

test "an unpinned dragonfly is marked as leaving, in every tab, until it's pinned again" {
  (tab, other) = (open_first_release(), open_tab("/"))
  before = cards_in(tab, "Pond")
  tab.click("Examine Violet")
  tab.click("Keep Violet")
  expect cards_in(tab, "Pond") == before and leaving(tab) == "Violet"
  expect tab.texts(css(".on-table .score")) == ["53.1%"]
  expect tab.texts(css(".report h2")) == ["Violet ♀"] and tab.count(css(".living")) == 1
  expect tab.has_text(css(".caption"), "“leaving” fly off with the next brood")
  wait(1s)
  expect cards_in(other, "Pond") == before and leaving(other) == "Violet"
  tab.reload()
  expect cards_in(tab, "Pond") == before and leaving(tab) == "Violet"
  tab.click("Examine Violet")
  expect tab.texts(css(".report h2")) == ["Violet ♀"]
  tab.click("Keep Violet")
  expect cards_in(tab, "Pond") == before and leaving(tab) == ""
}

test "on a phone or a laptop, no card moves when one is marked as leaving" {
  tab = open_first_release()
  tab.resize(each(390, 1280), 800)
  tab.click("Pond")
  tab.hover("Keep Violet")  // This scrolls to it, which the click would do otherwise.
  before = tab.bounding_boxes(css(".slide"))
  tab.click("Keep Violet")
  expect tab.is_visible("leaving") and tab.bounding_boxes(css(".slide")) == before
}

test "a father who's replaced is leaving until he's chosen again, and then he stays" {
  tab = open_first_release()
  tab.click("Pond")
  tab.click("Reed as father")
  expect leaving(tab) == "Rowan"
  tab.click("Rowan as father")
  expect leaving(tab) == ""
  raise(tab)
  expect cards_in(tab, "Pond") == "Fern Violet Ivy Rowan {starting_eight}" and leaving(tab) == ""
  tab.click("Logbook")
  expect tab.texts(css("tbody td"))[..2] == ["4", "Fern × Rowan"]
}

test "raising a brood sends off all who are leaving" {
  tab = open_first_release()
  for click in ["Pond", "Keep Violet", "Reed as father"] { tab.click(click) }
  expect leaving(tab) == "Violet Rowan"
  raise(tab)
  expect cards_in(tab, "Pond") == "Fern Ivy {starting_eight}"
  others = cards_in(tab, "Brood") + cards_in(tab, "Drawer")
  expect not others.contains("Violet") and not others.contains("Rowan")
}

test "one who's leaving takes no pin, and stays if there's none to spare" {
  tab = open_first_release()
  for name in "Sorrel Beck Otter Bryony Birch".words() { tab.click("Keep {name}") }
  for click in ["Pond", "Keep Violet", "Brood", "Keep Pearl"] { tab.click(click) }
  no_room = "The pond has room to keep 8. Let one go first."
  expect tab.attribute("Keep Pearl", "aria-pressed") == "true" and not tab.is_visible(no_room)
  tab.click("Pond")
  tab.click("Keep Violet")
  expect tab.is_visible(no_room) and leaving(tab) == "Violet"
}

test "those in the drawer or the latest brood aren't leaving, and just have their cards there" {
  tab = open_first_release()
  for click in ["Pond", "Keep Fern", "Keep Ivy", "Iris as mother"] { tab.click(click) }
  expect cards_in(tab, "Pond") == "Violet Rowan {starting_eight}" and leaving(tab) == ""
  expect cards_in(tab, "Drawer") == "Clover Fern Reed" and not tab.is_visible("leaving")
  expect cards_in(tab, "Brood") == "Sorrel Beck Ivy Otter Bryony Birch Pearl Pike"
  expect not tab.is_visible("leaving")
}

test "two tabs that let go of different dragonflies lose neither" {
  (one, other) = (open_first_release(), open_tab("/"))
  for tab in [one, other] { tab.click("Pond") }
  one.click("Keep Violet")
  other.click("Reed as father")
  wait(1s)
  expect leaving(one) == "Violet Rowan" and leaving(other) == "Violet Rowan"
}

// Each card's name and figure, for those that have one.
fn figures(tab: BrowserTab) -> Text {
  cards = names(tab, ".slide:has(.in-reach) .name").words().list()
  counts = tab.texts(css(".in-reach")).map(figure => figure.replace(" of 9 in reach", ""))
  List.filled_by(cards.size, i => "{cards[i]} {counts[i]}").join(", ")
}

test "once a parent is chosen, each possible mate's card says how many traits are in reach" {
  tab = open_pond(Pond(4))
  expect figures(tab) == ""
  tab.click("Cress as mother")
  expect figures(tab) == "Reed 6, Alder 7, Flint 7, Moss 7" and tab.is_visible("6 of 9 in reach")
  tab.click("Moss as father")
  expect figures(tab) == "Iris 8, Reed 6, Willow 7, Alder 7, Cress 7, Flint 7, Tansy 8, Moss 7"
  tab.click("Cress as mother")
  expect figures(tab) == "Iris 8, Willow 7, Cress 7, Tansy 8"
}

test "the figures are in every tray, and no card moves when they appear" {
  tab = open_first_release()
  (width, height) = each((320, 568), (390, 800), (1366, 650))
  tab.resize(width, height)
  for (tray, her) in [("Brood", "Sorrel"), ("Drawer", "Clover"), ("Pond", "Fern")] {
    tab.click(tray)
    expect tab.count(css(".in-reach")) == tab.count(css(".slide"))
    for click in ["{her} as mother"; 2] {
      tab.hover(click)
      before = tab.bounding_boxes(css(".slide"))
      tab.click(click)
      expect tab.bounding_boxes(css(".slide")) == before
    }

    tab.click("{her} as mother")
    scores = tab.bounding_boxes(css(".score"))
    for i, figure in tab.bounding_boxes(css(".in-reach")) { expect not figure.overlaps(scores[i]) }
  }
}

test "on a phone, a card stays in view when its wing is the first to be tapped" {
  set_time_limit(120s)
  tab = open_pond(Pond(4))
  tab.resize(390, 800)

  // Her card starts at the foot of the screen, with the story above it, or else higher up.
  card = css("#card-4")
  foot = tab.bounding_box(card).y + tab.bounding_box(card).height - 795.0
  tab.scroll_by(css(".light-table .rail"), 0.0, foot + each(0.0, 120.0, 400.0))
  expect whole_cards(tab, "#card-4", window(390, 800)) == 1
  tab.tap("Examine Cress")
  wait(1s)
  expect whole_cards(tab, "#card-4.on-table", window(390, 800)) == 1
}

test "a winner's whole name fits on its card, in the Pond tray and in the drawer" {
  set_time_limit(120s)
  tab = open_pond(won_by(marigold_2, Pond(15)).next())
  tab.resize(each(1280, 390, 360, 320), 800)
  for click in ["Examine Old Marigold 2", "Flint as father"] { tab.click(click) }
  for tray in ["Pond", "Drawer"] {
    tab.click(tray)
    (name, box) = (css(".on-table .name"), tab.bounding_box(css(".on-table .name")))
    expect tab.texts(name) == ["Old Marigold 2 ♀"] and not tab.overflows_horizontally(name)
    expect is_within(box, tab.bounding_box(css(".on-table .label")))
    others = tab.bounding_boxes(css(".on-table :is(.dots, .parent, .score, .in-reach, .ticket)"))
    expect others.all(other => not box.overlaps(other))
    expect not tab.overflows_horizontally(css("html"))
  }
}
