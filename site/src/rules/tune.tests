const fishwife = Quirk { coat: :gold, scarf: :violet, shopping: :cod, weak_pane: 0 }

expect lyric(advertisement) == "Sleep like a saint at Mattress Dave’s"
expect Glass.ruby.raised(1) == :amber
expect Glass.pink.raised(1) == :ruby and Glass.ruby.raised(-1) == :pink

test "a stained pane is sung as the shopping" {
  expect lyric(garble(advertisement, fishwife).0) == "Cod like a saint at Mattress Dave’s"
  (garbled, _) = garble(advertisement, Quirk { ..fishwife, weak_pane: 5 })
  expect lyric(garbled) == "Sleep like a saint at Cod-tress Dave’s"
}

test "a pane that already matches the coat is passed over" {
  expect garble(advertisement, Quirk { ..fishwife, weak_pane: 3 }).1 == 4
  expect garble(advertisement, Quirk { ..fishwife, coat: :ruby, weak_pane: 7 }).1 == 0
}

test "a tune that's all the color of the coat takes the scarf's" {
  (garbled, at) = garble(of([:gold; 8]), fishwife)
  expect at == 0 and garbled[0].glass == :violet
}

test "exactly one color changes" (tune: Tune, quirk: Quirk) {
  (garbled, _) = garble(tune, quirk)
  expect List.filled_by(8, at => tune[at].glass != garbled[at].glass).count(it => it) == 1
}
