import json
import test_tabs { css, open_blank_tab, open_tab, wait }
import ./helpers { open_first_release, open_on_phone, open_paired, open_pond, raise, saved_pond }
import ./rules/pond { Pond }
import ./rules/save

with test_tabs

test "the page fits a phone, a tablet and a laptop" {
  tab = open_paired()
  raise(tab)
  for width in [360, 768, 1024] {
    tab.resize(width, 800)
    expect not tab.overflows_horizontally(css("html"))
  }
}

test "a saved pond is set aside if it no longer has the fossil's genes" {
  saved = json.encode(Pond(4))

  // Iris is the only carrier of the gene for a long wing.
  without_iris = saved.replace(json.encode(Pond(4).founders[0]) + ",", "")
  for (text, slate) in [(saved, "Slate 4"), (without_iris, "Slate 1")] {
    tab = open_blank_tab()
    tab.store(:local, "pond", text)
    tab.visit("/")
    expect tab.is_visible(slate)
  }
}

test "a saved pond is set aside if a score isn't its wing's" {
  tab = open_pond(Pond(2))
  tab.click("Iris as mother")
  saved = tab.stored(:local, "pond") else ""
  expect saved == save.write(saved_pond(tab))
  tab.reload()
  expect tab.is_visible("Slate 2") and tab.texts(css(".tray .score"))[0] == "43.7%"

  altered = saved.replace(`"likeness":437`, `"likeness":` + each("999", "438"))
  tab.store(:local, "pond", altered)
  tab.reload()
  expect tab.is_visible("Slate 1")
  tab.click("Start again")
  expect tab.stored(:local, "pond.unread") == altered
}

// If this fails after a change to how wings grow or are judged, that change would cost players
// their games.
test "a game that the first release saved can be played on" {
  tab = open_first_release()
  expect tab.is_visible("Slate 2") and tab.is_visible("Closest 66.6%, goal 95%")
  raise(tab)
  expect tab.texts(css(".nursery h2")) == ["Season 5"]
}

test "no run of clicks breaks the page" {
  set_time_limit(120s)
  open_paired().run_random_steps(120)
}

test "whichever control a scroll begins on, the game isn't changed, even for a moment" {
  set_time_limit(240s)
  tab = open_on_phone()

  // The forecast then offers to change the water back.
  tab.type("Warmth", "1")
  (saved, screen) = (tab.stored(:local, "pond"), tab.screen())
  for control in [
    "Food",
    "Warmth",
    "Raise a brood",
    "Examine Ivy",
    "Keep Ivy",
    "Ivy as mother",
    css(".pair .link", text: "Rowan"),
    css(".reason .link", text: "20 °C"),
  ] {
    for (right, down) in [(0.0, -100.0), (0.0, 100.0), (-30.0, -35.0), (30.0, 100.0)] {
      box = tab.bounding_box(control)
      tab.scroll_by(css(".fossil-key"), 0.0, box.y - 450.0)
      (x, y) = (0.8 * box.width, 0.5 * box.height)
      tab.finger_down(control, x, y)
      top = tab.bounding_box(css("main")).y
      expect tab.stored(:local, "pond") == saved
      tab.finger_move(control, x + right, y + down)
      expect tab.stored(:local, "pond") == saved
      tab.finger_up()
      expect tab.bounding_box(css("main")).y != top
      expect tab.stored(:local, "pond") == saved and tab.screen() == screen
    }
  }
}

test "on any screen, each of the header's dialogs opens with its heading in sight" {
  set_time_limit(120s)
  tab = open_pond(long_game())
  for (width, height) in [(320, 568), (740, 360), (1280, 800)] {
    tab.resize(width, height)
    for button in tab.texts(css(".tools button")) {
      tab.click(button)
      wait(1s)
      (frame, heading) = (tab.bounding_box(css("dialog")), tab.bounding_box(css("dialog h2")))
      expect frame.y <= heading.y and heading.y + heading.height <= frame.y + frame.height
      tab.press("escape")
    }
  }
}

// Its logbook is too long for a phone's screen.
fn long_game() -> Pond {
  var played = Pond(1)
  played.toggle_parent(0)
  played.toggle_parent(1)
  for seed in 0..8 { played.breed(seed) }

  played
}
