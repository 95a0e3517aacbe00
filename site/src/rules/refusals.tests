import ./nave { line_of }

fn rose(number: Int, seed: Int = 0) -> KeptRose {
  KeptRose { number, lineage: line_of(1, seed: seed) }
}

fn roses(from: Int, to: Int) -> List<KeptRose> {
  List.filled_by(to - from + 1, at => rose(from + at))
}

test "an unstored rose is shown in place of another tab's that has its number" {
  var refused = Refusals()
  refused.hold_rose(rose(1))
  stored = Stock { roses: [rose(1, seed: 5), rose(2)], pins: Set.of([1, 2]), last_number: 2 }
  stock = refused.make_up_for(stored, Nave([rose(1)], 1))
  expect stock.roses == [rose(1), rose(2)] and stock.pins.keys() == [2]
}

test "a hidden rose stays stored only while an empty place or an unstored rose leaves it room" {
  var refused = Refusals()
  for number in 1..=3 { refused.hide_rose(rose(number)) }
  refused.hold_rose(rose(14))

  // Eleven are shown, of which ten are stored. With the three that are hidden, that's one too many.
  shown = Nave(roses(4, 14), 14)
  expect refused.take_surplus_rose(shown) == rose(1)
  expect refused.take_surplus_rose(shown) is none
}
