import test_tabs { BrowserTab, css, open_blank_tab, open_tab, wait }
import ../helpers { saved_pond }
import ../rules/pond { Pond }
import ../rules/save

with test_tabs

const notice = "Your saved game couldn't be read."

test "a player whose save can't be read is told so" {
  tab = open_blank_tab()
  tab.store(:local, "pond", save.write(Pond(5)).first_bytes(900))
  tab.visit("/")
  expect tab.is_visible(notice)
}

type Damage = emptied | cut_short | other_format | wrong_id | wrong_score
type Arrival = before_the_visit | from_another_tab | while_asking

fn damaged(damage: Damage) -> Text {
  text = save.write(Pond(2))
  match damage {
    :emptied => ""
    :cut_short => text.first_bytes(text.size - 1)
    :other_format => text.replace(`"founders"`, `"wild"`)
    :wrong_id => text.replace(`"id":7`, `"id":6`)
    :wrong_score => text.replace(`"likeness":437`, `"likeness":436`)
  }
}

fn open_with(text: Str, arrival: Arrival) -> BrowserTab {
  tab = if arrival == :before_the_visit { open_blank_tab() } else { open_tab("/") }
  if arrival == :while_asking { tab.click("Next slate") }
  tab.store(:local, "pond", text)
  if arrival == :before_the_visit { tab.visit("/") }
  wait(1s)
  tab
}

test "however a save is damaged, nothing replaces it until the player agrees, and a copy is kept" {
  set_time_limit(120s)
  text = damaged(Damage.all[each(0..Damage.all.size)])
  tab = open_with(text, Arrival.all[each(0..Arrival.all.size)])
  for key in ["escape", "escape", "enter"] { tab.press(key) }

  // Only the topmost modal dialog can have the focus, and nothing behind it can be pressed.
  expect tab.is_visible(notice) and tab.is_focused(css("dialog:modal h2", text: notice))
  expect tab.stored(:local, "pond") == text

  tab.click("Start again")
  expect not tab.is_visible(notice) and saved_pond(tab) == Pond(1)
  expect tab.stored(:local, "pond.unread") == text
}

test "the notice goes if the save becomes readable, and starting again doesn't clear that game" {
  tab = open_with(damaged(:cut_short), :before_the_visit)
  is_heard = each(true, false)
  tab.store(:local, "pond", save.write(Pond(5)), is_heard: is_heard)
  if not is_heard { tab.click("Start again") }
  expect not tab.is_visible(notice) and tab.is_visible("Slate 5")
  expect saved_pond(tab) == Pond(5)
}

test "a player can start again even if nothing can be saved" {
  tab = open_with(damaged(:cut_short), :before_the_visit)
  tab.set_storage_full(true)
  tab.click("Start again")
  tab.click("Iris as mother")
  expect tab.texts(css(".pair")) == ["Iris × choose a father"]
  expect tab.stored(:local, "pond") == damaged(:cut_short)
}
