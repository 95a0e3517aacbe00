import ./lineage { Source, Version }
import ./passenger { with_ticket }
import ./tune { advertisement }

// A line of descent with this many hops, sung by the passengers of this seed.
pub fn line_of(hops: Int, seed: Int = 0) -> Lineage {
  var lineage = Lineage(with_ticket(seed, 0), advertisement)
  for parent in 0..hops { _ = lineage.pass_on(parent, with_ticket(seed, parent + 1)) }
  lineage
}

fn numbers(nave: Nave) -> List<Int> { nave.roses.map(rose => rose.number) }

test "a ride in which nobody caught the tune isn't kept, and uses no number" {
  var nave = Nave([], 0)
  expect nave.keep(line_of(0)) is none
  expect nave.keep(line_of(1))?.number == 1
}

test "a thirteenth rose pushes out the oldest, and a removed rose's number isn't reused" {
  var nave = Nave([], 0)
  for seed in 1..=13 { _ = nave.keep(line_of(1, seed: seed)) }
  expect numbers(nave) == [13, 12, 11, 10, 9, 8, 7, 6, 5, 4, 3, 2]
  nave.remove(13)
  _ = nave.keep(line_of(1, seed: 14))
  expect numbers(nave) == [14, 12, 11, 10, 9, 8, 7, 6, 5, 4, 3, 2]
  expect nave.roses.all(rose => rose.lineage == line_of(1, seed: rose.number))
}

test "the newest twelve are found, in whatever order they were stored" (stored: List<u8>) {
  all = stored.map(number => Int(number) + 1)
  nave = Nave(all.map(number => KeptRose { number, lineage: line_of(1) }), 7)
  newest_first = List.filled_by(256, at => 256 - at).filter(number => all.has(number))
  expect numbers(nave) == newest_first[..min(newest_first.size, 12)]
  expect nave.last_number == max(all.max() else 0, 7)
}

fn full_nave() -> Nave {
  Nave(List.filled_by(12, at => KeptRose { number: at + 1, lineage: line_of(1) }), 0)
}

test "the oldest rose that isn't pinned goes, and an unpinned one takes its turn again" {
  var nave = full_nave()
  for number in [1, 3] { nave.pin(number) }
  for _ in 0..2 { _ = nave.keep(line_of(1)) }
  nave.unpin(1)
  expect numbers(nave) == [14, 13, 12, 11, 10, 9, 8, 7, 6, 5, 3, 1] and nave.pins.keys() == [3]
  _ = nave.keep(line_of(1))
  expect numbers(nave) == [15, 14, 13, 12, 11, 10, 9, 8, 7, 6, 5, 3]
}

test "a twelfth pin is refused, so that the next rose has a place" {
  var nave = full_nave()
  for number in 1..=12 { nave.pin(number) }
  expect nave.pins.size == 11 and not nave.pins.has(12)
  expect nave.keep(line_of(1))?.number == 13
  expect numbers(nave) == [13, 11, 10, 9, 8, 7, 6, 5, 4, 3, 2, 1]
  each(nave.unpin(5), nave.remove(5))
  nave.pin(13)
  expect nave.pins.has(13)
}

type Pin = off | stored | unstored

// The ticket's words, taken one pin at a time. Rose 1's pin comes first in `pins`.
fn after_giving_way(take pins: List<Pin>) -> List<Pin> {
  while pins.count(pin => pin != :off) > 11 {
    kind = if pins.has(:unstored) { Pin.unstored } else { :stored }
    pins[pins.find_last_where(pin => pin == kind) else panic("over eleven are left")] = :off
  }

  pins
}

fn numbers_with(pins: [Pin], is_wanted: fn(Pin) -> Bool) -> List<Int> {
  List.filled_by(pins.size, at => at + 1).filter(number => is_wanted(pins[number - 1]))
}

test "eleven pins at most hold their roses, however old, beside the newest of the rest" (
  drawn: List<(u8, Pin)>,
) {
  // It starts from none pinned and from fourteen, so as to try both sides of eleven.
  already = each(0, 14)
  var pins = List.filled_by(30, at => if at < already { Pin.stored } else { :off })
  for (at, pin) in drawn { pins[Int(at) % 30] = pin }
  pinned = numbers_with(pins, pin => pin != :off)
  found = List.filled_by(30, at => KeptRose { number: at * 7 % 30 + 1, lineage: line_of(1) })

  // Two more pins have outlived their roses, and count for nothing.
  var nave = Nave(
    found,
    0,
    pins: Set.of(pinned + [0, 31]),
    unstored_pins: Set.of(numbers_with(pins, pin => pin == :unstored)),
  )
  var expected = numbers_with(after_giving_way(pins), pin => pin != :off)
  expect nave.pins.keys().sorted() == expected
  expect nave.gave_way.sorted() == pinned.filter(number => not expected.has(number))
  for number in reverse 1..=30 {
    if expected.size < 12 and not expected.has(number) { expected.push(number) }
  }

  expect numbers(nave) == expected.sorted().reversed()
  expect nave.keep(line_of(1))?.number == 31
}

test "a rose reads back as it was stored" (seed: u16) {
  rose = KeptRose { number: 3, lineage: line_of(each(1, 59), seed: seed) }
  expect json.try_decode<KeptRose>(json.encode(rose)) == rose
}

data Unchecked is Json { versions: List<Version> }

// The stored text of a rose in which the tune went along a line of three, after some damage.
fn damaged(damage: fn(edit List<Version>)) -> Text {
  var versions = copy line_of(2).versions
  damage(edit versions)
  json.fill(`{"number": 1, "lineage": ?}`, Unchecked { versions })
}

test "a stored rose that breaks the rules of descent can't be read" {
  expect json.try_decode<KeptRose>(damaged(_ => {}))?.lineage == line_of(2)
  source = line_of(2).versions[2].source else panic("only the original has none")
  (stained, other) = (source.pane, (source.pane + 1) % 8)
  text = each(
    damaged(it => it[2].tune[other].glass = it[2].tune[other].glass.raised(1)),
    damaged(it => it[2].tune[other].misheard = :cat),
    damaged(it => it[2].tune[stained].glass = it[2].tune[stained].glass.raised(1)),
    damaged(it => it[2].tune[stained].misheard = none),
    damaged(it => it[2].tune = it[1].tune),
    damaged(it => it[2].source = Source { parent: each(0, 2, 3), pane: stained }),
    damaged(it => it[2].source = Source { parent: 1, pane: other }),
    damaged(it => it[2].source = none),
    damaged(it => it[0].source = source),
    damaged(it => it.truncate(each(0, 1))),
  )
  expect json.try_decode<KeptRose>(text) is none
}

// A family tree whose opening is said to be the last of Rose 1's three versions.
fn sequel(opening: Version, rose: Int = 1, version: Size = 2) -> Lineage {
  provenance = Provenance { rose, version, hops: 2, rides: 1 }
  var lineage = Lineage(opening.singer, opening.tune, provenance: provenance)
  _ = lineage.pass_on(0, with_ticket(7, 0))
  lineage
}

test "a rose that contradicts its source is left out, and one whose source has gone isn't" {
  first = KeptRose { number: 1, lineage: line_of(2) }
  taken = first.lineage.versions[2]
  honest = KeptRose { number: 2, lineage: sequel(taken) }
  expect numbers(Nave([first, honest], 0)) == [2, 1] and numbers(Nave([honest], 0)) == [2]
  expect Nave([first], 0).source_of(honest.lineage) == first
  forged = each(
    sequel(taken, version: each(1, 3)),
    sequel(Version { ..taken, tune: tune.with_ad_words(taken.tune) }),
    sequel(Version { ..taken, singer: with_ticket(0, 9) }),
  )
  expect numbers(Nave([first, KeptRose { number: 2, lineage: forged }], 0)) == [1]
  expect Nave([first], 0).source_of(forged) is none
}

test "a stored rose can't come from itself, or have misheard words from nowhere" {
  lineage = sequel(line_of(2).versions[2])
  expect json.try_decode<KeptRose>(json.fill(`{"number": 2, "lineage": ?}`, lineage)) is not none
  text = each(
    json.fill(`{"number": 1, "lineage": ?}`, lineage),
    json.fill(`{"number": 2, "lineage": ?}`, Unchecked { versions: lineage.versions }),
  )
  expect json.try_decode<KeptRose>(text) is none
}
