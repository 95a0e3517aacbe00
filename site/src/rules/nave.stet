// The roses that are kept.
import json { Json }
import ./lineage { Lineage, Provenance }
import ./passenger { Passenger, is_same_person }

pub const most_roses = 12

// The next ride's rose needs a place.
const most_pins = most_roses - 1

// A stored rose can't be read unless it meets this condition, and its family tree's claims.
pub data KeptRose { key number: Int, lineage: Lineage }
  where number >= 1 and lineage.versions.size >= 2 and (lineage.provenance?.rose else 0) < number

pub KeptRose is Json { is_saved = true }

pub proof fn reads_back(rose: KeptRose) {
  claim json.try_decode<KeptRose>(json.encode(rose)) == rose
}

pub fn KeptRose.provenance_of(self, version: Size) -> Provenance {
  hops = @lineage.earlier_hops() + @lineage.hops(version)
  Provenance { rose: @number, version, hops, rides: @lineage.rides() }
}

// Whether this is the rose that a family tree names, and really has the version that it began from.
fn KeptRose.is_source_of(self, lineage: Lineage) -> Bool {
  claim result == was_taken_from(lineage, self)

  provenance = lineage.provenance else return false
  taken = @lineage.versions.get(provenance.version) else return false
  opening = lineage.versions[0]
  provenance.rose == @number
    and taken.tune == opening.tune
    and taken.singer == Passenger { ..opening.singer, ticket: taken.singer.ticket }
}

// The opening is the very version that it's said to be, in every color and word, and has its
// singer.
pub spec fn was_taken_from(lineage: Lineage, rose: KeptRose) -> Bool {
  said = lineage.provenance else return false
  if said.rose != rose.number or said.version >= rose.lineage.versions.size { return false }
  (here, there) = (lineage.versions[0], rose.lineage.versions[said.version])
  here.tune == there.tune and is_same_person(here.singer, there.singer)
}

// What a Nave is made from. There may be more roses than it has places, and more pins than hold.
pub data Stock { roses: List<KeptRose> = [], pins: Set<Int> = Set(), last_number: Int }
  where last_number >= 0

// The numbers of the roses that the nave has to warn of, newest first.
pub data Warnings { lost_pins: List<Int>, unstored_roses: List<Int>, unstored_pins: List<Int> }

// `last_number` is the highest that has been given out, whether or not its rose is still here.
// `pins` has the numbers of the pinned roses. A pin is no part of its rose, which never changes.
// `gave_way` has the numbers of those whose pins gave way as this list was made.
pub type Nave {
  pub readonly roses: List<KeptRose>,
  pub readonly pins: Set<Int>,
  pub readonly gave_way: List<Int>,
  pub readonly last_number: Int,
}
  claim @roses.size <= 12 and @last_number >= 0
  claim every rose in @roses { rose.number <= @last_number }
  claim every number in @pins { number <= @last_number }
  // The newest comes first, and no two share a number.
  claim every later in 0..@roses.size {
    every at in 0..later { @roses[at].number > @roses[later].number }
  }
  // A kept rose never changes, and its number is never given to another.
  claim every pub method {
    @last_number >= old @last_number
      and every rose in @roses { rose.number > old @last_number or (old @roses).has(rose) }
  }
  // A pinned rose leaves only when it's removed.
  claim every pub method except [remove] {
    every rose in old @roses {
      if (old @pins).has(rose.number) { @roses.has(rose) }
    }
  }
  // At most eleven roses are pinned, so the next ride's always has a place.
  claim @roses.size < 12 or any rose in @roses { not @pins.has(rose.number) }

// The nave that has the pinned ones of these roses, which may be in any order, and the newest of
// the rest. One that contradicts the rose that it's said to come from is left out. Tabs can set
// more than eleven pins unknown to each other, and then some give way. `unstored_pins` are those of
// the pins that the browser has refused.
pub fn Nave.new(
  found: [KeptRose],
  last_number: Int,
  pins: Set<Int> = Set(),
  unstored_pins: Set<Int> = Set(),
) -> Nave {
  require last_number >= 0
  claim result.last_number >= last_number
  claim every rose in result.roses { found.has(rose) }
  claim every rose in result.roses {
    every other in found {
      if rose.lineage.provenance?.rose == other.number { was_taken_from(rose.lineage, other) }
    }
  }

  claim every rose in result.roses {
    result.pins.has(rose.number) == (pins.has(rose.number) and not result.gave_way.has(rose.number))
  }

  // A pinned rose that's true to its source is kept, unless its pin has given way.
  claim every rose in found {
    if pins.has(rose.number) and is_true_among(rose, found) {
      (any kept in result.roses { kept.number == rose.number }) or result.gave_way.has(rose.number)
    }
  }

  // Pins give way only until eleven are left.
  claim result.gave_way.is_empty() or result.roses.count(rose => result.pins.has(rose.number)) == 11

  // Those that aren't stored give way first, and among equals, the newest rose's does.
  claim every lost in result.gave_way {
    pins.has(lost) and every held in result.pins {
      if unstored_pins.has(lost) == unstored_pins.has(held) {
        lost > held
      } else {
        unstored_pins.has(lost)
      }
    }
  }

  // No pins can crowd out the newest rose, so one that's just been kept is found again.
  claim every rose in found {
    if is_true_among(rose, found) and every other in found { other.number <= rose.number } {
      any kept in result.roses { kept.number == rose.number }
    }
  }

  all = true_ones(found)
  (held, gave_way) = give_way(all, pins, unstored_pins)
  roses = newest_and_pinned(all, held)
  Nave { last_number: max(last_number, roses.first()?.number else 0), pins: held, gave_way, roses }
}

// The pins on these roses that hold, and those that give way.
fn give_way(roses: [KeptRose], pins: Set<Int>, unstored_pins: Set<Int>) -> (Set<Int>, List<Int>) {
  proved require is_newest_first(roses)
  claim is_shared_out(roses, pins, unstored_pins, result.0, result.1)
  claim pinned_count(roses, result.0) <= 11
  claim result.1.is_empty() or pinned_count(roses, result.0) == 11

  var held = pins.filter(number => roses.any(rose => rose.number == number)), lost = List<Int>()
  while pinned_count(roses, held) > most_pins {
    invariant is_shared_out(roses, pins, unstored_pins, held, lost)
    invariant lost.is_empty() or pinned_count(roses, held) >= 11

    at = roses.find_where(rose => held.has(rose.number) and unstored_pins.has(rose.number))
      else roses.find_where(rose => held.has(rose.number))
      else break
    spec before = held
    held.swap_remove(roses[at].number)
    lost.push(roses[at].number)
    proof count_differs_at(
      roses,
      at,
      rose => before.has(rose.number),
      rose => held.has(rose.number),
    )
  }

  (held, lost)
}

spec fn is_shared_out(
  roses: [KeptRose],
  pins: Set<Int>,
  unstored_pins: Set<Int>,
  held: Set<Int>,
  lost: [Int],
) -> Bool {
  (every rose in roses {
    held.has(rose.number) == (pins.has(rose.number) and not lost.has(rose.number))
  })
    and (every number in held {
      any rose in roses { rose.number == number }
    })
    and every loser in lost {
      pins.has(loser) and every holder in held {
        if unstored_pins.has(loser) == unstored_pins.has(holder) {
          loser > holder
        } else {
          unstored_pins.has(loser)
        }
      }
    }
}

fn pinned_count(roses: [KeptRose], pins: Set<Int>) -> Int {
  roses.count(rose => pins.has(rose.number))
}

spec fn is_newest_first(roses: [KeptRose]) -> Bool {
  every later in 0..roses.size {
    every earlier in 0..later { roses[earlier].number > roses[later].number }
  }
}

// Takes out the oldest roses that aren't pinned, until twelve are left.
fn newest_and_pinned(all: [KeptRose], pins: Set<Int>) -> List<KeptRose> {
  proved require is_newest_first(all) and pinned_count(all, pins) <= 11
  claim result.size <= 12 and are_kept_of(result, all, pins)

  var roses: List<KeptRose> = all
  while roses.size > most_roses {
    invariant are_kept_of(roses, all, pins)

    _ = roses.remove(roses.find_last_where(rose => not pins.has(rose.number)) else break)
  }

  roses
}

spec fn are_kept_of(roses: [KeptRose], all: [KeptRose], pins: Set<Int>) -> Bool {
  is_newest_first(roses)
    and roses.first() == all.first()
    and pinned_count(roses, pins) == pinned_count(all, pins)
    and (every rose in roses { all.has(rose) })
    and every rose in all {
      if pins.has(rose.number) { roses.has(rose) }
    }
}

// The roses that are true to their sources, newest first, with one for each number.
fn true_ones(found: [KeptRose]) -> List<KeptRose> {
  claim every kept in result { found.has(kept) and is_true_among(kept, found) }
  claim is_newest_first(result)
  claim every rose in found {
    if is_true_among(rose, found) {
      any kept in result { kept.number == rose.number }
    }
  }

  var roses = List<KeptRose>()
  newest_first = found.sorted_by(it => -it.number)
  for at, rose in newest_first {
    invariant every kept in roses {
      every next in newest_first[at..] { next.number <= kept.number }
    }

    invariant every seen in newest_first[..at] {
      if is_true_among(seen, found) {
        any kept in roses { kept.number == seen.number }
      }
    }

    is_repeat = roses.last() is some(newer) and newer.number <= rose.number
    is_true = found.all(other => {
      rose.lineage.provenance?.rose != other.number or other.is_source_of(rose.lineage)
    })

    if is_true and not is_repeat { roses.push(rose) }
  }

  roses
}

spec fn is_true_among(rose: KeptRose, found: [KeptRose]) -> Bool {
  every other in found {
    if rose.lineage.provenance?.rose == other.number { was_taken_from(rose.lineage, other) }
  }
}

pub fn Nave.is_pinned(self, rose: KeptRose) -> Bool { @pins.has(rose.number) }

// Keeps a ride's rose, if anybody caught the tune.
pub fn Nave.keep(edit self, lineage: Lineage) -> KeptRose? {
  require (lineage.provenance?.rose else 0) <= @last_number
  claim (result is none) == (lineage.versions.size == 1)
  claim match result {
    some(rose) => rose.lineage == lineage
      and rose.number == old @last_number + 1
      and not @pins.has(rose.number)
      and @roses[0] == rose
      and are_those_that_stay(@roses[1..], old self)
    none => identical(self, old self)
  }

  claim identical(@pins, old @pins)

  if lineage.versions.size == 1 { return none }
  oldest = @roses.find_last_where(it => not @is_pinned(it))
  if @roses.size == most_roses and oldest is some(at) { _ = @roses.remove(at) }
  rose = KeptRose { number: @last_number + 1, lineage }
  @last_number = rose.number
  @roses.insert(0, rose)
  rose
}

// They all stay, except that a full nave loses the oldest that isn't pinned.
spec fn are_those_that_stay(staying: [KeptRose], before: Nave) -> Bool {
  roses = before.roses
  if roses.size < 12 { return staying == roses }
  any gone in 0..12 {
    staying == roses[..gone] + roses[gone + 1..]
      and not before.pins.has(roses[gone].number)
      and every rose in roses {
        rose.number >= roses[gone].number or before.pins.has(rose.number)
      }
  }
}

pub fn Nave.remove(edit self, number: Int) {
  claim @roses == (old @roses).filter(rose => rose.number != number)
  claim every other: Int {
    @pins.has(other) == (other != number and (old @pins).has(other))
  }

  @roses.retain(rose => rose.number != number)
  @pins.swap_remove(number)
}

pub fn Nave.can_pin(self, number: Int) -> Bool {
  @roses.any(rose => rose.number == number)
    and (@pins.has(number) or pinned_count(@roses, @pins) < most_pins)
}

pub fn Nave.pin(edit self, number: Int) {
  claim identical(self, Nave { ..old self, pins: @pins })
  claim every other: Int {
    other == number or @pins.has(other) == (old @pins).has(other)
  }

  claim every rose in @roses {
    if rose.number == number and not @pins.has(number) {
      @roses.size == 12 and every other in @roses { other == rose or @pins.has(other.number) }
    }
  }

  if @pins.has(number) or not @can_pin(number) { return }

  // Fewer than eleven are pinned, so a full nave has another that isn't.
  prove @roses.size < 12
    or any other in @roses { other.number != number and not @pins.has(other.number) }
  @pins.add(number)
}

pub fn Nave.unpin(edit self, number: Int) {
  claim identical(self, Nave { ..old self, pins: @pins })
  claim every other: Int {
    @pins.has(other) == (other != number and (old @pins).has(other))
  }

  @pins.swap_remove(number)
}

// The rose that a family tree's opening was taken from, if that's still kept.
pub fn Nave.source_of(self, lineage: Lineage) -> KeptRose? {
  claim match result {
    some(rose) => @roses.has(rose) and was_taken_from(lineage, rose)
    none => every rose in @roses { not was_taken_from(lineage, rose) }
  }

  @roses.first_where(rose => rose.is_source_of(lineage))
}
