// The page's state. The pond is saved in the browser, and is the same in every tab.
import storage
import ./rules/pond { Pond }
import ./rules/wing { grow }

live saved = storage.slot<Pond?>("pond", none)
pub live current = @saved.value else Pond(1)

// Growing is slow, so the wing follows just its origin, and not every change to the pond.
live fossil_origin = @current.fossil
pub live fossil = grow(@fossil_origin)
