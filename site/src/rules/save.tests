import ../helpers { first_release }
import ./dragonfly { Dragonfly }

// Of the first brood, 8 is only the mother, 9 only kept, 10 only in the drawer and 11 only the
// father.
fn under_way() -> Pond {
  var game = Pond(2)
  game.toggle_parent(4)
  game.toggle_parent(5)
  game.breed(0)
  _ = game.toggle_kept(9)
  game.toggle_parent(11)
  game.toggle_parent(8)
  game.breed(1)
  game
}

fn marked_down(text: Str, one: Dragonfly) -> Text {
  text.replace(json.encode(one), json.encode(Dragonfly { ..one, likeness: one.likeness - 1 }))
}

test "a game is read back as it was, with or without its checksum, and by the first release" {
  game = under_way()
  expect read(write(game)) == some(some(game))
  expect read(json.encode(game)) == some(some(game))
  expect json.try_decode<Pond>(write(game)) == game
}

test "an empty slot is read back, and a save that's cut short isn't" {
  expect read(write(none)) == some(none)
  expect read(write(Pond(1)).first_bytes(900)) is none and read("") is none
}

test "a score that's a tenth of a percent out is noticed, wherever its dragonfly is" {
  set_time_limit(120s)
  game = under_way()
  expect game.drawer.attempts.map(one => Int(one.id)) == [1, 10, 20]
  for id in [0, 8, 9, 10, 11, 16] {
    one = game.find(id) else panic("it has flown off")
    for text in [write(game), json.encode(game)] {
      // The pond's own claims can't tell.
      expect json.try_decode<Pond>(marked_down(text, one)) is not none
      expect read(marked_down(text, one)) is none
    }
  }
}

test "a save is refused if its fossil isn't the one that its wings were judged by" {
  game = Pond(2)
  expect read(write(game).replace(`"seed":` + "{game.fossil.seed}", `"seed":7`)) is none
}

// That's what keeps a visit quick. It also means that the checksum is no defence against a forger.
test "a save whose checksum is right isn't grown again" {
  game = Pond(2)
  forged = json.decode<Pond>(marked_down(json.encode(game), game.founders[0]))
  expect read(write(forged)) == some(some(forged))
}

test "nor is one that was written before one of the pond's fields was added" {
  game = Pond(2)
  forged = marked_down(json.encode(game), game.founders[0]).replace(`,"seasons":[]`, "")
  expect not forged.contains("seasons") and read(forged) is none
  expect read(with_checksum(forged)) == some(some(json.decode<Pond>(forged)))
}

test "an earlier version's save has the same dragonflies and scores, with or without a checksum" {
  bare = first_release.utf8_lossy().replace("\n", "")
  summed = `{"checksum":2061964913,` + bare[1..]
  expect is_as_written(summed)
  some(some(game)) = read(each(bare, summed)) else panic("the save was refused")
  expect json.encode(game).replace(`,"last_residents":[]`, "") == bare
}
