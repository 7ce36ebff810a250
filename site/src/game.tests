import test_tabs { BrowserTab, css, open_tab, wait }
import ./helpers { open_first_release, open_pond, path_of, raise, saved_pond }
import ./rules/pond { marigold_2, pike, violet, violet_beaten_by_pike, won_by }
import ./views/revival { on_the_brink }

with test_tabs

const usual_question =
  "It has a new fossil and a new pond. This pond, its drawer and its logbook will go."

fn question(tab: BrowserTab) -> Text { tab.texts(css("dialog p")).join(" ") }

fn split(tab: BrowserTab) {
  tab.click("Next slate")
  tab.click("Split it")
}

// Opens the tray, and reads each card's name and score.
fn roll(tab: BrowserTab, tray: Str) -> Text {
  tab.click(tray)
  (names, scores) = (tab.texts(css(".tray .name")), tab.texts(css(".tray .score")))
  List.filled_by(names.size, i => "{names[i]} {scores[i]}").join(", ")
}

const second_pond =
  "Iris ♀ 43.7%, Reed ♂ 53.0%, Willow ♀ 44.2%, Alder ♂ 46.0%, Cress ♀ 45.3%, Flint ♂ 52.8%"

fn open_with_old_violet() -> BrowserTab {
  tab = open_pond(won_by(violet, Pond(1)))
  split(tab)
  tab
}

// The save is of the kind that was written before winners came along.
test "the winner is named in the question, and comes along only if the slate is split" {
  set_time_limit(120s)
  won = won_by(violet, Pond(1))
  (tab, other) = (open_pond(won), open_tab("/"))
  (text, screen) = (tab.stored(:local, "pond") else "", tab.screen())
  expect tab.is_visible("Closest 100.0%, flying again") and not text.contains("former_id")
  tab.click("Next slate")
  expect question(tab) == "{usual_question} Violet will come with you."
  tab.click("Stay")
  expect tab.stored(:local, "pond") == text and tab.screen() == screen
  expect tab.is_focused("Next slate")
  split(tab)
  wait(1s)
  for is_reloaded in [false, true] {
    if is_reloaded { tab.reload() }
    for shown in [tab, other] {
      expect shown.is_visible("Slate 2") and shown.is_visible("Fossil, 453 cells")
      expect roll(shown, "Pond") == "{second_pond}, Old Violet ♀ 33.1%, Moss ♂ 35.9%"
      expect roll(shown, "Drawer") == "Reed ♂ 53.0%"
      expect shown.texts(css(".pair")) == ["choose a mother × choose a father"]
    }
  }
}

test "the winner's wing is drawn cell for cell as it was on the slate that it won" {
  tab = open_pond(won_by(violet, Pond(1)))
  tab.click("Examine Violet")
  cells = path_of(tab, ".on-table .cells")
  split(tab)
  tab.click("Examine Old Violet")
  expect path_of(tab, ".on-table .cells") == cells
}

test "the winner has its own notes and no pin, and is a carrier and a mate like any other" {
  tab = open_with_old_violet()
  tab.click("Examine Old Violet")
  expect tab.texts(css(".report h2")) == ["Old Violet ♀"]
  expect tab.is_visible("Old Violet, 457 cells") and tab.count(css(".pin")) == 0
  expect tab.texts(css(".history")) == ["Won slate 1. Grew up at 14 °C on fair food."]
  for click in ["Iris as mother", "Reed as father", "Forecast"] { tab.click(click) }
  expect tab.texts(css(".forecast tbody td:last-child"))[3]
    == "Out of reach. Try Flint (52.8%), Old Violet (33.1%)"
  tab.click("Flint as father")
  expect tab.texts(css(".on-table .in-reach")) == ["9 of 9 in reach"]
}

test "the winner isn't taken for a later young of its name, and stays for the whole slate" {
  set_time_limit(120s)
  tab = open_with_old_violet()
  for click in ["Old Violet as mother", "Flint as father"] { tab.click(click) }
  expect tab.texts(css(".pair")) == ["Old Violet × Flint"]
  for _ in 0..2 { raise(tab) }
  tab.click("Examine Violet")
  expect tab.texts(css(".history"))
    == ["Season 2, from Old Violet and Flint. Grew up at 20 °C on fair food."]
  for click in ["Pond", "Iris as mother"] { tab.click(click) }
  raise(tab)
  expect roll(tab, "Pond") == "{second_pond}, Old Violet ♀ 33.1%, Moss ♂ 35.9%"
  expect tab.count(css(".leaving")) == 0
  tab.click("Logbook")
  expect tab.texts(css("dialog tbody td:nth-child(2)"))
    == ["Iris × Flint", "Old Violet × Flint", "Old Violet × Flint"]
}

fn third_pond(second_card: Str) -> Text {
  "Iris ♀ 60.2%, {second_card}, Willow ♀ 34.6%, Alder ♂ 65.9%, "
    + "Cress ♀ 53.8%, Flint ♂ 56.4%, Tansy ♀ 57.2%, Moss ♂ 50.4%"
}

test "the next winner comes in place of the last" {
  tab = open_pond(won_by(pike, won_by(violet, Pond(1)).next()))
  split(tab)
  expect roll(tab, "Pond") == third_pond("Old Pike ♂ 38.8%")
  tab.click("Examine Old Pike")
  expect tab.texts(css(".history"))[0].starts_with("Won slate 2. ")
}

test "leaving a slate that isn't won brings nobody" {
  tab = open_with_old_violet()
  tab.click("Next slate")
  expect question(tab) == usual_question
  tab.click("Split it")
  expect roll(tab, "Pond") == third_pond("Reed ♂ 31.2%") and saved_pond(tab) == Pond(3)
}

test "a winner who's the best in the new pond has the drawer's only wing" {
  tab = open_pond(won_by(marigold_2, Pond(15)))
  split(tab)
  expect tab.texts(css(".tray .name"))[6] == "Old Marigold 2 ♀"
  expect roll(tab, "Drawer") == "Old Marigold 2 ♀ 43.6%"
  expect tab.is_visible("Closest 43.6%, goal 95%")
}

// A careful keeper's first slate, at the moment that it's won.
fn open_celebrating() -> BrowserTab {
  tab = open_pond(on_the_brink(1))
  while not tab.is_visible("It flies again.") { raise(tab) }
  tab
}

test "the one who beat the first winner comes along, by either button" {
  set_time_limit(120s)
  button = each("Next slate", "Find another fossil")
  tab = if button == "Next slate" { open_tab("/") } else { open_celebrating() }
  tab.store(:local, "pond", save.write(violet_beaten_by_pike()))
  wait(1s)
  tab.click(button)
  expect question(tab) == "{usual_question} Pike will come with you."
  tab.click("Split it")
  expect roll(tab, "Pond") == "{second_pond}, Tansy ♀ 27.2%, Old Pike ♂ 33.1%"
}

test "a game that's under way gains nobody" {
  tab = open_first_release()
  expect roll(tab, "Pond").ends_with("{second_pond}, Tansy ♀ 27.2%, Moss ♂ 35.9%")
}

test "a question that's open follows a win in another tab, and that winner comes along" {
  tab = open_tab("/")
  tab.click("Next slate")
  expect question(tab) == usual_question
  for (game, name) in [
    (won_by(violet, Pond(1), seed: 1), "Violet"),
    (violet_beaten_by_pike(), "Pike"),
  ] {
    tab.store(:local, "pond", save.write(game))
    wait(1s)
    expect question(tab) == "{usual_question} {name} will come with you."
  }

  tab.click("Split it")
  expect roll(tab, "Pond") == "{second_pond}, Tansy ♀ 27.2%, Old Pike ♂ 33.1%"
  expect tab.count(css("dialog")) == 0
}

test "if two tabs both ask to split a won slate, the winner comes once and stays" {
  won = won_by(violet, Pond(1))
  (one, other) = (open_pond(won), open_tab("/"))
  for tab in [one, other] { tab.click("Next slate") }
  one.click("Split it")
  wait(1s)
  expect other.count(css("dialog")) == 0
  expect saved_pond(one) == won.next() and other.is_visible("Examine Old Violet")
}

const unsaved = "Your changes couldn't be saved on this device."

fn notices(tab: BrowserTab) -> Int { tab.screen().split_text(unsaved).list().size - 1 }

test "each brood that can't be saved is announced, by one notice, until a save works" {
  set_time_limit(120s)
  tab = open_first_release()
  tab.set_storage_full(true)
  raise(tab)
  expect notices(tab) == 1
  tab.click("Dismiss")
  wait(1s)
  expect notices(tab) == 0
  for _ in 0..2 {
    raise(tab)
    expect notices(tab) == 1
  }

  tab.set_storage_full(false)
  raise(tab)
  expect notices(tab) == 0
  tab.reload()
  expect tab.texts(css(".nursery h2")) == ["Season 8"]
}

type Move = breed | pin | choose | feed | split

// No turn puts the game back as it was stored, which would leave nothing to save.
fn make(tab: BrowserTab, move: Move, turn: Int) {
  name = ["Sorrel", "Ivy", "Bryony", "Pearl", "Beck", "Otter"][turn]
  match move {
    :breed => tab.click("Raise a brood")
    :pin => tab.click("Keep {name}")
    :choose => tab.click("{name} as {if turn < 4 { "mother" } else { "father" }}")
    :feed => tab.type("Food", "{[0, 1, 3, 4, 0, 1][turn]}")
    :split => split(tab)
  }

  wait(1s)
}

test "after any move, there's one notice if it wasn't stored, and none if it was" {
  set_time_limit(240s)
  move = Move.all[each(0..Move.all.size)]
  tab = open_first_release()
  for turn, (is_full, is_dismissed) in [
    (true, false),
    (true, true),
    (true, false),
    (false, false),
    (true, true),
    (false, false),
  ] {
    tab.set_storage_full(is_full)
    before = tab.stored(:local, "pond")
    make(tab, move, turn)
    wait(1m)
    expect (tab.stored(:local, "pond") == before) == is_full
    expect notices(tab) == if is_full { 1 } else { 0 }
    if is_dismissed { tab.click("Dismiss") }
  }
}

test "the notice leaves the controls in view, and can be dismissed over a dialog" {
  set_time_limit(120s)
  tab = open_first_release()
  tab.set_storage_full(true)
  raise(tab)
  for (width, height) in [(1280, 800), (1366, 650)] {
    tab.resize(width, height)
    notice = tab.bounding_box(css("[popover]", showing: unsaved))
    for control in ["Food", "Warmth", "Raise a brood", "Forecast"] {
      expect not notice.overlaps(tab.bounding_box(control))
    }
  }

  tab.click("Logbook")
  tab.click("Dismiss")
  wait(1s)
  expect notices(tab) == 0
}

test "a question closes when another tab splits the slate, and the next names the new winner" {
  set_time_limit(120s)
  (tab, other) = (open_tab("/"), open_tab("/"))
  tab.click("Next slate")
  split(other)
  wait(1s)
  expect tab.count(css("dialog")) == 0
  expect tab.is_visible("Slate 2") and tab.is_visible("Closest 53.0%, goal 95%")
  other.store(:local, "pond", save.write(won_by(marigold_2, Pond(2))))
  wait(1s)
  expect tab.count(css("dialog")) == 0
  tab.click("Next slate")
  expect question(tab) == "{usual_question} Marigold 2 will come with you."
  tab.click("Split it")
  expect tab.is_visible("Slate 3")
  expect tab.texts(css(".tray .name")).join(" ")
    == "Iris ♀ Reed ♂ Old Marigold 2 ♀ Alder ♂ Cress ♀ Flint ♂ Tansy ♀ Moss ♂"
}

test "wherever another tab takes the game, a question stays open just while its slate does" {
  set_time_limit(240s)
  (first, second, third) = (won_by(violet, Pond(1)), Pond(2), Pond(3))
  games = [first, second, won_by(pike, second), third, first.next()]
  (start, next) = (games[each(0, 1, 2)], games[each(0..games.size)])
  tab = open_tab("/")
  tab.store(:local, "pond", save.write(start))
  tab.click("Next slate")
  is_same_slate = next.slate == start.slate

  // A question that has closed stays closed, even if its slate comes back.
  for game in [next, start] {
    tab.store(:local, "pond", save.write(game))
    wait(1s)
    expect tab.count(css("dialog")) == if is_same_slate { 1 } else { 0 }
    expect saved_pond(tab) == game
  }

  if not is_same_slate { tab.click("Next slate") }
  tab.click("Split it")
  expect saved_pond(tab) == start.next()
}
