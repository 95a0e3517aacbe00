import ./passenger { with_ticket }
import ./point { Point }
import ./tune { advertisement }

// These throw the top deck's patches one seat forward, seat 1's onto seat 7, and seat 1's onto
// nobody.
const level = Light { plan: :long, sun: Point(58.0, 268.0) }
const overhead = Light { plan: :long, sun: Point(450.0, 58.0) }
const astray = Light { plan: :long, sun: Point(385.0, 58.0) }

fn busload() -> Cabin {
  Cabin(List.filled_by(seat_count, ticket => with_ticket(0, ticket)), 1, advertisement)
}

// The light lands in one frame, and then rests for this long.
fn bask(edit cabin: Cabin, light: Light, ms: Int) {
  for _ in 0..=ms / 100 { cabin.shine(light, 100) }
}

test "a patch that rests on someone passes the tune on, and they cast it in turn" {
  var cabin = busload()
  bask(edit cabin, level, 900)
  expect cabin.seats[2].mood == :listening(0, 900)
  cabin.shine(level, 100)
  expect cabin.seats[2].mood == :humming(1) and cabin.seats[3].mood == :quiet
  bask(edit cabin, level, 1000)
  expect cabin.seats[3].mood == :humming(2) and cabin.lineage.ancestry(2) == [2, 1, 0]
  expect cabin.seats.count(seat => seat.mood == :quiet) == 9
}

test "a patch that slides off is forgotten" {
  var cabin = busload()
  bask(edit cabin, level, 900)
  bask(edit cabin, astray, 100)
  bask(edit cabin, level, 900)
  expect cabin.lineage.versions.size == 1
}

test "the longest hummers leave first, and the four newest stay" {
  var cabin = busload()
  expect cabin.next_to_leave() == [0, 2, 3, 4]
  bask(edit cabin, overhead, 1000)
  expect cabin.seats[7].mood == :humming(1)
  expect cabin.next_to_leave() == [0, 2, 3, 4]
  bask(edit cabin, level, 4300)
  expect cabin.lineage.versions.map(version => Int(version.singer.ticket))
    == [1, 7, 2, 8, 3, 9, 4, 10, 5, 11]
  expect cabin.next_to_leave() == [1, 7, 2, 8]
}
