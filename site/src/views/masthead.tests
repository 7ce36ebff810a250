import test_tabs { css, open_tab, role, wait }
import ../helpers { open_paired, open_pond, path_of, raise, saved_pond }
import ../rules/pond { Pond, violet, won_by }
import ../rules/save
import ../rules/trays { Tray }
import ../rules/wing { grow }
import ./paths

with test_tabs

test "the logbook has each season's parents, water and closest wing, with the latest first" {
  tab = open_paired()
  tab.click("Logbook")
  expect tab.is_visible("Raise a brood, and it will be written here.")
  tab.click("Close")
  raise(tab)
  first = tab.texts(css(".overall b"))[0]
  tab.click("Fern as mother")
  tab.type("Food", "0")
  tab.type("Warmth", "3")
  raise(tab)
  second = tab.texts(css(".overall b"))[0]
  expect tab.texts(css(".standing b")) == [max(first, second)]
  tab.click("Logbook")
  expect tab.texts(css("tbody td"))
    == ["2", "Fern × Alder", "scarce, 23 °C", second, "1", "Iris × Alder", "fair, 20 °C", first]
}

test "the rules can be read again in the middle of a game" {
  tab = open_tab("/")
  tab.click("Examine Iris")
  tab.click("How to play")
  expect tab.texts(css("dialog h3")) == ["Compare", "Pair", "Rear"]
  expect tab.has_text(css("dialog"), "The forecast gives a pair's odds for each trait")
  expect tab.has_text(css("dialog"), "its winner comes with you to the next pond")
  tab.press("escape")
  expect tab.count(role(:dialog)) == 0
}

test "the next slate clears the pond, but asks first" {
  tab = open_paired()
  fossil = path_of(tab, ".fossil .cells")
  raise(tab)
  tab.click("Next slate")
  tab.click("Stay")
  expect tab.texts(css(".nursery h2")) == ["Season 2"]
  tab.click("Iris")
  tab.click("Next slate")
  tab.click("Split it")
  expect tab.is_visible("Slate 2") and tab.texts(css(".nursery h2")) == ["Season 1"]
  expect path_of(tab, ".fossil .cells") != fossil
  expect tab.is_disabled("Raise a brood")
}

test "a later slate leads to the next, and its own fossil is shown" {
  tab = open_pond(Pond(55))
  tab.click("Next slate")
  tab.click("Split it")
  expect tab.is_visible("Slate 56") and saved_pond(tab) == Pond(56)
  expect path_of(tab, ".fossil .cells") == paths.of_cells(grow(Pond(56).fossil).mesh.cells)
}

// A frozen tab doesn't hear of the split, so its question is still open.
test "a question left open doesn't clear a slate that another tab has begun" {
  left = each(Pond(1), won_by(violet, Pond(1)))
  tab = open_pond(left)
  tab.click("Next slate")
  var begun = left.next()
  begun.toggle_parent(0)
  tab.store(:local, "pond", save.write(begun), is_heard: false)
  tab.click("Split it")
  expect tab.is_visible("Slate 2") and tab.texts(css(".pair")) == ["Iris × choose a father"]
  expect saved_pond(tab) == begun
}

test "the standing starts at the closest wing in the pond" {
  tab = open_tab("/")
  expect tab.texts(css(".tray .score")).max() == "64.6%"
  expect tab.is_visible("Closest 64.6%, goal 95%")
  expect tab.attribute(css("progress"), "value") == "646"
}

test "on a phone, the rules open at their beginning" {
  tab = open_tab("/")
  tab.resize(360, 640)
  tab.click("How to play")
  wait(1s)
  expect tab.bounding_box(css("dialog h2")).y >= tab.bounding_box(role(:dialog)).y
}

test "the next slate opens on the Pond tray, though the Drawer was open" {
  tab = open_tab("/")
  for click in ["Drawer", "Next slate", "Split it"] { tab.click(click) }
  expect tab.is_visible("Slate 2") and tab.count(css(".tray-pond .slide")) == 8
}

test "a new slate looks as it would on a fresh visit, whatever was open and whichever tab split it" {
  set_time_limit(120s)
  (tab, other) = (open_paired(), open_tab("/"))
  raise(tab)
  for click in ["Pond", "Examine Iris", "Wing"] { tab.click(click) }
  tab.click(Tray.all[each(0..Tray.all.size)].label)
  splitter = each(tab, other)
  splitter.click("Next slate")
  splitter.click("Split it")
  wait(1s)
  expect tab.count(css(".tray-pond .slide")) == 8 and tab.screen() == open_tab("/").screen()
}
