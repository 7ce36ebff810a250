// Whose cards are in each tray.
import ./dragonfly { Dragonfly }
import ./pond { Pond }

pub table Tray | label: Str {
  pond         | "Pond"
  brood        | "Brood"
  drawer       | "Drawer"
}

pub fn cards(pond: Pond, tray: Tray) -> List<Dragonfly> {
  match tray {
    :pond => pond.kept + pond.founders
    :brood => pond.brood
    :drawer => pond.drawer.attempts.reversed()
  }
}
