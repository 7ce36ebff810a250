import test_tabs { css, open_tab }
import ../helpers { open_pond }
import ../rules/pond { Pond }

with test_tabs

// On slate 4 the fossil's levels are 4 2 4, 2 4 0 and 4 4, on rich food at 26 °C.
// Iris's are 2 3 1, 3 1 2 and 2 3, on fair food at 20 °C.
test "each trait is compared with the fossil's" {
  tab = open_pond(Pond(4))
  tab.click("Examine Iris")
  expect tab.texts(css(".remark")) == [
    "too short", "a little broad", "far too slim",
    "a little late", "far too steep", "too bowed",
    "far too coarse", "a little open", "too upright",
  ]
}

test "the beads show a gene that a wing carries but hides" {
  tab = open_pond(Pond(4))
  tab.click("Examine Iris")
  beads = ".group:first-child .trait:nth-of-type(1) .beads"
  expect tab.attribute(css(beads), "aria-label") == "Genes: short and long"
  expect tab.attribute(css("{beads} circle:nth-of-type(1)"), "cx") == "0"
  expect tab.attribute(css("{beads} circle:nth-of-type(2)"), "cx") == "48"
  expect tab.attribute(css("{beads} rect"), "x") == "40"
}

// Moss's levels are 2 3 4, 2 4 4 and 1 0.
test "a card's dots count the traits that match" {
  tab = open_pond(Pond(4))
  tab.click("Examine Moss")
  expect tab.attribute(css(".on-table .dots"), "aria-label") == "3 of 9 traits match"
  expect tab.count(css(".on-table .off-0")) == 3 and tab.count(css(".on-table .off-1")) == 1
}
