// The page's state. The pond is saved in the browser, and is the same in every tab.
import storage
import ./rules/likeness { Verdict, judge }
import ./rules/pond { Pond }
import ./rules/wing { grow }

live saved = storage.slot<Pond?>("pond", none)
pub live current = @saved.value else Pond(1)

// Growing is slow, so the wing follows just its origin, and not every change to the pond.
live fossil_origin = @current.fossil
pub live fossil = grow(@fossil_origin)

// The specimen is the dragonfly whose wing is on the light table.
var specimen_id: Int? = none
pub live specimen = if @specimen_id is some(id) { @current.find(id) } else { none }
pub live specimen_wing = @specimen.map(one => grow(one.origin))

pub live verdicts: List<Verdict> = if @specimen_wing is some(living) {
  judge(living, @fossil)
} else {
  []
}

pub table Lens | label: Str {
  overlay      | "Overlay"
  regions      | "Regions"
  wing         | "Wing"
  slate        | "Slate"
}

var chosen_lens = Lens.overlay
pub live lens = if @specimen is none { Lens.slate } else { @chosen_lens }

pub fn look_through(chosen: Lens) { @chosen_lens = chosen }

pub fn examine(id: Int) {
  @specimen_id = id
  if @chosen_lens == :slate { @chosen_lens = :overlay }
}
