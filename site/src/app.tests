import json
import test_tabs { css, open_blank_tab, open_tab }
import ./helpers { open_paired, raise }
import ./rules/pond { Pond }

with test_tabs

test "the page fits a phone, a tablet and a laptop" {
  tab = open_paired()
  raise(tab)
  for width in [360, 768, 1024] {
    tab.resize(width, 800)
    expect not tab.overflows_horizontally(css("html"))
  }
}

test "a saved pond is set aside if it no longer has the fossil's genes" {
  saved = json.encode(Pond(4))

  // Iris is the only carrier of the gene for a long wing.
  without_iris = saved.replace(json.encode(Pond(4).founders[0]) + ",", "")
  for (text, slate) in [(saved, "Slate 4"), (without_iris, "Slate 1")] {
    tab = open_blank_tab()
    tab.store(:local, "pond", text)
    tab.visit("/")
    expect tab.is_visible(slate)
  }
}

test "no run of clicks breaks the page" {
  set_time_limit(120s)
  open_paired().run_random_steps(120)
}
