test "no two of a ride's first 64 passengers share a name" (seed: u16) {
  expect Set.of(List.filled_by(64, ticket => with_ticket(seed, ticket).name)).size == 64
}

test "the first busload wears every color" (seed: u16) {
  expect Set.of(List.filled_by(12, ticket => with_ticket(seed, ticket).quirk.coat)).size == 8
}

expect with_ticket(1, 0) != with_ticket(2, 0)

test "a passenger is titled after their shopping" {
  var maud = Passenger { ..with_ticket(0, 0), name: "Maud" }
  maud.quirk.shopping = :leek
  expect maud.title() == "Maud of the Leek"
}
