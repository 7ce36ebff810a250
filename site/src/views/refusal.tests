import test_tabs { open_blank_tab }
import ../rules/pond { Pond }
import ../rules/save

with test_tabs

test "a player whose save can't be read is told so" {
  tab = open_blank_tab()
  tab.store(:local, "pond", save.write(Pond(5)).first_bytes(900))
  tab.visit("/")
  expect tab.is_visible("Your saved game couldn't be read.")
}
