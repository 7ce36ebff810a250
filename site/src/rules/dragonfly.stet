import json { Json }
import ./likeness { Score, judge, overall }
import ./traits { Origin }
import ./wing { Wing, grow }

// The starting pond is this size too.
pub const brood_size = 8

pub table Sex | sign: Str | role: Str {
  female      | "♀"       | "mother"
  male        | "♂"       | "father"
}

// Ids count up from 0 in order of emergence, and give each dragonfly its sex, season and name.
pub data Dragonfly {
  key id: Size,
  origin: Origin,
  likeness: Score,
  // The winner of the last slate has the id of the one whose place it took, and is named for the id
  // that it first had.
  former_id: Size? = none,
}

pub Dragonfly is Json

pub fn emerge(id: Size, origin: Origin, fossil: Wing) -> Dragonfly {
  claim result.id == id and result.origin == origin and not result.won_last_slate()
  claim result.is_scored_against(fossil)

  Dragonfly { id, origin, likeness: overall(judge(grow(origin), fossil)) }
}

// The same dragonfly in the next slate's pond, where it has another's id.
pub fn Dragonfly.brought_along(self, id: Size, fossil: Wing) -> Dragonfly {
  Dragonfly { ..emerge(id, @origin, fossil), former_id: @former_id else @id }
}

// Whether the score on its card is what its own wing earns, laid over this fossil.
pub fn Dragonfly.is_scored_against(self, fossil: Wing) -> Bool {
  @likeness == overall(judge(grow(@origin), fossil))
}

pub fn Dragonfly.sex(self) -> Sex {
  if @id % 2 == 0 { :female } else { :male }
}

// Those of the starting pond are from season 0.
pub fn Dragonfly.season(self) -> Int { @id / brood_size }

pub fn Dragonfly.won_last_slate(self) -> Bool { @former_id is not none }

pub fn Dragonfly.name(self) -> Text {
  if @former_id is some(id) { "Old {name_of(id)}" } else { name_of(@id) }
}

const names: List<Text> = [
  "Iris", "Reed", "Willow", "Alder", "Cress", "Flint", "Tansy", "Moss",
  "Lily", "Rush", "Fern", "Tarn", "Myrtle", "Sedge", "Mint", "Heron",
  "Hazel", "Brook", "Violet", "Teal", "Clover", "Shale", "Marigold", "Rowan",
  "Sorrel", "Beck", "Ivy", "Otter", "Bryony", "Birch", "Pearl", "Pike",
  "Amber", "Jasper", "Wren", "Snipe", "Heather", "Clay", "Mallow", "Aspen",
  "Opal", "Osier", "Poppy", "Perch", "Betony", "Gale", "Lotus", "Linden",
]

pub fn name_of(id: Size) -> Text {
  (name, round) = (names[id % names.size], id / names.size + 1)
  if round == 1 { name } else { "{name} {round}" }
}

expect name_of(1) == "Reed" and name_of(49) == "Reed 2"
expect Set.of(List.filled_by(500, id => name_of(id))).size == 500
