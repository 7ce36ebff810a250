import test_tabs { css, open_tab }

with test_tabs

test "the fossil is drawn with as many closed cells as the page says" {
  tab = open_tab("/")
  drawn = tab.attribute(css(".fossil .cells"), "d") else ""
  expect tab.texts(css(".fossil-key")) == ["Fossil, {drawn.bytes.count(c => c == 'Z')} cells"]
}
