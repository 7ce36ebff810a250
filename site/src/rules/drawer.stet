// The keeper's drawer of ever closer attempts.
import json { Json }
import ./dragonfly { Dragonfly }

pub type Drawer { pub readonly attempts: List<Dragonfly> }
  claim @attempts.size > 0
  claim every i in 1..@attempts.size { @attempts[i - 1].likeness < @attempts[i].likeness }

pub Drawer is Json

pub fn Drawer.new(take first: Dragonfly) -> Drawer { Drawer { attempts: [first] } }

pub fn Drawer.closest(self) -> read Dragonfly { @attempts[@attempts.size - 1] }

// Files the wing if it's closer than any before it.
pub fn Drawer.offer(edit self, attempt: Dragonfly) {
  claim @closest().likeness == max(attempt.likeness, old @closest().likeness)
  claim @attempts.starts_with(old @attempts)
  claim every one in @attempts { one == attempt or (old @attempts).has(one) }
  claim @attempts
    == old @attempts + if attempt.likeness > old @closest().likeness { [attempt] } else { [] }

  if attempt.likeness > @closest().likeness { @attempts.push(attempt) }
}
