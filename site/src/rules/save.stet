// The text that a game is saved as.
//
// Reading a Pond tests its type's claims, but not its scores. Those can only be checked by growing
// every wing again, which is too slow to do at each visit and after each move in another tab. So a
// save begins with a checksum, and its wings are only grown if it isn't just as it was written.
import crc
import json
import ./pond { Pond }

pub fn write(game: Pond?) -> Text { with_checksum(json.encode(game)) }

// The checksum goes in as one more field, which the first release skips.
fn with_checksum(text: Str) -> Text {
  fields = text.strip_prefix("\{") else return text
  "\{\"checksum\":{crc.crc32(0, text)},{fields}"
}

// This goes by the text, and not the game in it, since an earlier version wrote fewer fields.
fn is_as_written(text: Str) -> Bool {
  (_, some(fields)) = text.cut(',') else return false
  text == with_checksum("\{{fields}")
}

// Returns none if the text can't be trusted.
pub fn read(text: Str) -> Pond?? {
  claim if result is some(some(game)) { is_as_written(text) or game.has_true_scores() }
  claim if result is not none { result == json.try_decode<Pond?>(text) }

  slot = try json.try_decode<Pond?>(text)
  if slot is some(game) and not is_as_written(text) and not game.has_true_scores() { return none }
  some(slot)
}
