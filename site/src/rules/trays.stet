// Whose cards are in each tray.
import ./dragonfly { Dragonfly }
import ./pond { Pond }

pub table Tray | label: Str {
  pond         | "Pond"
  brood        | "Brood"
  drawer       | "Drawer"
}

pub fn cards(pond: Pond, tray: Tray) -> List<Dragonfly> {
  // Each card is of someone in the pond, and nobody has two in one tray.
  claim every one in result { pond.alive().has(one) }
  claim every later in 0..result.size {
    every earlier in 0..later { result[earlier].id != result[later].id }
  }

  spec filed = pond.drawer.attempts
  prove every later in 0..filed.size {
    every earlier in 0..later { filed[earlier].likeness < filed[later].likeness }
  }

  match tray {
    :pond => pond.residents() + pond.founders
    :brood => pond.brood
    :drawer => pond.drawer.attempts.reversed()
  }
}

// Where to look for someone's card. The open tray stays open if it has one.
pub fn tray_with(pond: Pond, id: Int, open: Tray) -> Tray? {
  claim (result is none) == every one in pond.alive() { one.id != id }
  claim if result is some(tray) { cards(pond, tray).any(one => one.id == id) }

  try [open, :pond, :brood, :drawer].first_where(tray => cards(pond, tray).any(one => one.id == id))
}

pub proof fn everyone_has_a_card(pond: Pond) {
  claim if every tray: Tray { cards(pond, tray) returns _ } {
    every one in pond.alive() {
      cards(pond, :pond).has(one) or cards(pond, :brood).has(one) or cards(pond, :drawer).has(one)
    }
  }
}
