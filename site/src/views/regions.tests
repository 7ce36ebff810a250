import test_tabs { BrowserTab, css }
import ../helpers { open_pond, path_of }
import ../rules/pond { Pond }

with test_tabs

fn open_regions(slate: Int, name: Str) -> BrowserTab {
  tab = open_pond(Pond(slate))
  tab.click("Examine {name}")
  tab.click("Regions")
  tab
}

test "Cress's regions have borders, which four of her nine main veins aren't" {
  tab = open_regions(4, "Cress")
  expect tab.texts(css(".tag .figure"))[1..4] == ["30.6%", "46.9%", "49.7%"]

  // One more line is her outline.
  expect path_of(tab, ".borders").bytes.count(letter => letter == 'M') == 1 + 5
}

test "on a phone, Cress's six labels are large enough to read" {
  tab = open_regions(4, "Cress")
  tab.resize(390, 800)
  figures = tab.bounding_boxes(css(".tag .figure"))
  expect figures.size == 6 and figures.all(figure => figure.height >= 11.0)
  expect tab.texts(css(".key")) == ["Fossil, 804 cells", "Cress, 386 cells"]
}
