import test_tabs { BrowserTab, css, open_tab, wait }
import ../helpers { open_on_phone, open_paired, open_pond, raise, saved_pond }

with test_tabs

test "a brood needs both a mother and a father" {
  tab = open_tab("/")
  tab.click("Iris as mother")
  tab.click("Cress as mother")
  expect tab.texts(css(".pair")) == ["Cress × choose a father"]
  expect tab.is_disabled("Raise a brood")
  tab.click("Moss as father")
  expect not tab.is_disabled("Raise a brood")
  tab.click("Cress as mother")
  expect tab.texts(css(".pair")) == ["choose a mother × Moss"]
  expect tab.is_disabled("Raise a brood")
}

test "a brood grows up in the chosen water, and its closest wing goes on the table" {
  tab = open_paired()
  tab.type("Food", "3")
  tab.type("Warmth", "0")
  expect tab.texts(css(".water b")) == ["rich", "14 °C"]
  raise(tab)
  expect tab.texts(css(".tray .name")).join(" ")
    == "Lily ♀ Rush ♂ Fern ♀ Tarn ♂ Myrtle ♀ Sedge ♂ Mint ♀ Heron ♂"
  expect tab.texts(css(".overall b")).first() == tab.texts(css(".tray .score")).max()
  expect tab.texts(css(".nursery h2")) == ["Season 2"]

  // A wing that has grown isn't changed by the next brood's water.
  tab.type("Warmth", "4")
  expect tab.texts(css(".history"))
    == ["Season 1, from Iris and Alder. Grew up at 14 °C on rich food."]
}

fn raised_seeds(tab: BrowserTab) -> List<Int> {
  raise(tab)
  saved_pond(tab).brood.map(young => young.origin.seed)
}

test "the same pair has a new brood each season, and again if a season is played over" {
  set_time_limit(120s)
  tab = open_paired()
  start = saved_pond(tab)
  var seeds = List<Int>()
  for _ in 0..15 { seeds += raised_seeds(tab) }

  seeds += raised_seeds(open_pond(start))
  expect Set.of(seeds).size == 16 * 8
}

test "a double click raises just one brood" {
  tab = open_paired()
  tab.double_click("Raise a brood")
  wait(2s)
  expect tab.texts(css(".nursery h2")) == ["Season 2"]
}

test "a press while a brood fades in does nothing, then or later, and one after that raises the next" {
  set_time_limit(120s)
  (gap, broods) = each((200ms, 1), (880ms, 1), (920ms, 2))
  tab = open_paired()
  tab.click("Raise a brood")
  wait(gap)
  tab.click("Raise a brood")
  wait(5s)
  expect saved_pond(tab).seasons.size == broods
}

test "a parent's name examines it, and opens the Pond tray if it's from the starting pond" {
  tab = open_paired()
  raise(tab)
  tab.click("Iris")
  expect tab.is_visible("Iris as mother")
  expect tab.texts(css(".report h2")) == ["Iris ♀"]
}

test "two tabs breed in one pond, which outlasts a reload" {
  (one, other) = (open_paired(), open_tab("/"))
  one.click("Raise a brood")
  other.click("Raise a brood")
  wait(1s)
  scores = other.texts(css(".tray .score"))
  expect one.texts(css(".tray .score")) == scores
  one.reload()
  expect one.texts(css(".tray .score")) == scores
  expect one.texts(css(".nursery h2")) == ["Season 3"]
}

// Puts a finger on a slider, this far along it, and gives that point.
fn touch(tab: BrowserTab, slider: Str, percent: Int) -> (F64, F64) {
  box = tab.bounding_box(slider)
  (x, y) = (box.width * F64(percent) / 100.0, box.height / 2.0)
  tab.finger_down(slider, x, y)
  (x, y)
}

// Returns whether that scrolled the page.
fn swipe(tab: BrowserTab, slider: Str, percent: Int, offset: (F64, F64)) -> Bool {
  (x, y) = touch(tab, slider, percent)
  top = tab.bounding_box(css("main")).y
  tab.finger_move(slider, x + offset.0, y + offset.1)
  tab.finger_up()
  tab.bounding_box(css("main")).y != top
}

// What the labels say, and then where the thumbs are.
fn shown_water(tab: BrowserTab) -> Text {
  "{tab.texts(css(".water b")).join(", ")} ({tab.value("Food")}, {tab.value("Warmth")})"
}

test "a swipe up the page that begins on a slider leaves the water as it was" {
  set_time_limit(120s)
  (slider, percent) = each(("Food", 97), ("Warmth", 3))
  (tab, other) = (open_on_phone(), open_tab("/"))
  expect swipe(tab, slider, percent, (0.0, -200.0))
  expect shown_water(tab) == "fair, 20 °C (2, 2)"
  tab.reload()
  for shown in [tab, other] { expect shown_water(shown) == "fair, 20 °C (2, 2)" }
}

test "a tap and a sideways drag set the water, and a swipe after them doesn't" {
  set_time_limit(120s)
  tab = open_on_phone()
  _ = touch(tab, "Food", 97)
  tab.finger_up()
  expect shown_water(tab) == "teeming, 20 °C (4, 2)"
  expect not swipe(tab, "Warmth", 50, (-75.0, 0.0))
  expect shown_water(tab) == "teeming, 14 °C (4, 0)"
  expect swipe(tab, "Food", 3, (0.0, -200.0))
  expect shown_water(tab) == "teeming, 14 °C (4, 0)"
  raise(tab)
  expect tab.texts(css(".history"))[0].ends_with("Grew up at 14 °C on teeming food.")
}

test "the label and the forecast follow a finger as it drags, and it's saved when that lifts" {
  set_time_limit(120s)
  tab = open_on_phone()
  tab.type("Warmth", "0")
  expected = tab.screen()
  tab.type("Warmth", "2")
  expect tab.screen() != expected
  (x, y) = touch(tab, "Warmth", 50)
  tab.finger_move("Warmth", x - 75.0, y)
  expect tab.screen() == expected
  tab.finger_up()
  expect tab.screen() == expected and saved_pond(tab).water.celsius() == 14
}

test "after a swipe or an interrupted touch, the keys, the mouse and a tap all still set a slider" {
  set_time_limit(120s)
  tab = open_on_phone()
  if each(true, false) {
    expect swipe(tab, "Food", 97, (0.0, -100.0))
  } else {
    _ = touch(tab, "Food", 97)
    tab.cancel_touch()
  }

  tab.press_in("Food", "right")
  expect saved_pond(tab).water.food == 3
  tab.point_at("Food", 3.0, tab.bounding_box("Food").height / 2.0)
  tab.pointer_down()
  expect saved_pond(tab).water.food == 0
  tab.pointer_up()
  tab.tap("Food")
  expect saved_pond(tab).water.food == 2 and shown_water(tab) == "fair, 20 °C (2, 2)"
}
