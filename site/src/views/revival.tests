import json
import test_tabs { css, open_blank_tab, role }
import ../helpers { closed_loops, open_pond, path_of, raise }
import ../rules/keeper { plan_season }
import ../rules/pond { Pond }
import ../rules/save

with test_tabs

// A careful keeper's pond, with the pair chosen that's about to bring the wing back.
pub fn on_the_brink(slate: Int) -> Pond {
  var game_so_far = Pond(slate)
  for seed in 0..30 {
    plan_season(edit game_so_far)
    before = copy game_so_far
    game_so_far.breed(seed)
    if game_so_far.is_revived() { return before }
  }

  panic("the keeper never got there")
}

test "the page calls 95.0% a win, and not 94.9%" {
  (score, standing) =
    each(("949", "Closest 94.9%, goal 95%"), ("950", "Closest 95.0%, flying again"))

  // No real wing is known to land just there, so the best founder's score is forged.
  text = json.encode(Pond(1)).replace(`"likeness":646`, `"likeness":` + score)
  tab = open_blank_tab()
  tab.store(:local, "pond", save.write(json.decode<Pond>(text)))
  tab.visit("/")
  tab.click("Iris as mother")
  tab.click("Alder as father")
  raise(tab)
  expect tab.is_visible(standing) and tab.count(role(:dialog)) == 0
}

test "the first wing to reach 95% is celebrated, and only that one" {
  set_time_limit(120s)
  tab = open_pond(on_the_brink(5))
  var season = ""
  while tab.texts(css(".standing b"))[0] < "95" {
    expect tab.count(role(:dialog)) == 0
    season = tab.texts(css(".nursery h2"))[0].replace("Season ", "")
    raise(tab)
  }

  (name, _) = tab.texts(css(".living-key"))[0].cut(',')
  score = tab.texts(css(".standing b"))[0]
  cells = closed_loops(path_of(tab, ".flier > g:first-child .cells"))
  fossil_cells = closed_loops(path_of(tab, ".tracing .cells"))
  expect tab.texts(css(".revival p")) == [
    "After {season} seasons, {name} has the wing in the slate: "
      + "{score} alike, with {cells} cells to the fossil's {fossil_cells}.",
  ]
  tab.click("Stay by the pond")
  expect tab.has_text(css(".standing"), "flying again")
  raise(tab)
  expect tab.count(role(:dialog)) == 0
}
