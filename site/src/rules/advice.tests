import ./samples { middling, middling_but, origin_of }
import ./traits { Youth }

fn pair(from_mother: Int, from_father: Int) -> Pair { Pair { from_mother, from_father } }

expect can_breed(pair(0, 0), pair(2, 2), 2)
expect can_breed(pair(0, 2), pair(1, 1), 4)
expect not can_breed(pair(0, 1), pair(1, 1), 4)

test "a remark says which way a trait is off, and by how much" {
  remarks = List.filled_by(
    5,
    level => remark(
      :length,
      origin_of(middling_but(:length, level)),
      origin_of(middling_but(:length, 3)),
    ),
  )
  expect remarks == ["far too short", "too short", "a little short", "matches", "a little long"]
}

test "food can make up for the gene for cell size" {
  remarks = List.filled_by(
    5,
    food => remark(
      :cells,
      origin_of(middling_but(:cells, 1), Youth { food }),
      origin_of(middling()),
    ),
  )
  expect remarks == ["too coarse", "too coarse", "a little coarse", "a little coarse", "matches"]
}

// A keeper who never bred from Iris was stuck at 80% on this slate for fifty seasons.
test "a pair that lacks a gene is sent to those who carry it" {
  var pond = Pond(4)
  expect lacks(pond).is_empty()
  pond.toggle_parent(4)
  pond.toggle_parent(7)
  expect lacks(pond).map(lack => (lack.gene, lack.carriers.map(one => one.name()).join(" ")))
    == [(:length, "Iris"), (:cells, "Willow Alder Tansy")]
  pond.toggle_parent(0)
  expect lacks(pond).all(lack => lack.gene != :length)
}
