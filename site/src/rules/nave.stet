// The roses that are kept.
import json { Json }
import ./lineage { Lineage, Provenance }
import ./passenger { Passenger, is_same_person }

pub const most_roses = 12

// A stored rose can't be read unless it meets this condition, and its family tree's claims.
pub data KeptRose { key number: Int, lineage: Lineage }
  where number >= 1 and lineage.versions.size >= 2 and (lineage.provenance?.rose else 0) < number

pub KeptRose is Json { is_saved = true }

pub proof fn reads_back(rose: KeptRose) {
  claim json.try_decode<KeptRose>(json.encode(rose)) == rose
}

pub fn KeptRose.provenance_of(self, version: Size) -> Provenance {
  hops = @lineage.earlier_hops() + @lineage.hops(version)
  Provenance { rose: @number, version, hops, rides: @lineage.rides() }
}

// Whether this is the rose that a family tree names, and really has the version that it began from.
fn KeptRose.is_source_of(self, lineage: Lineage) -> Bool {
  claim result == was_taken_from(lineage, self)

  provenance = lineage.provenance else return false
  taken = @lineage.versions.get(provenance.version) else return false
  opening = lineage.versions[0]
  provenance.rose == @number
    and taken.tune == opening.tune
    and taken.singer == Passenger { ..opening.singer, ticket: taken.singer.ticket }
}

// The opening is the very version that it's said to be, in every color and word, and has its
// singer.
pub spec fn was_taken_from(lineage: Lineage, rose: KeptRose) -> Bool {
  said = lineage.provenance else return false
  if said.rose != rose.number or said.version >= rose.lineage.versions.size { return false }
  (here, there) = (lineage.versions[0], rose.lineage.versions[said.version])
  here.tune == there.tune and is_same_person(here.singer, there.singer)
}

// `last_number` is the highest that has been given out, whether or not its rose is still here.
pub type Nave { pub readonly roses: List<KeptRose>, pub readonly last_number: Int }
  claim @roses.size <= 12 and @last_number >= 0
  claim every rose in @roses { rose.number <= @last_number }
  // The newest comes first, and no two share a number.
  claim every later in 0..@roses.size {
    every at in 0..later { @roses[at].number > @roses[later].number }
  }
  // A kept rose never changes, and its number is never given to another.
  claim every pub method {
    @last_number >= old @last_number
      and every rose in @roses { rose.number > old @last_number or (old @roses).has(rose) }
  }

// The nave that has the newest of these roses, which may be in any order. One that contradicts the
// rose that it's said to come from is left out.
pub fn Nave.new(found: [KeptRose], last_number: Int) -> Nave {
  require last_number >= 0
  claim result.last_number >= last_number
  claim every rose in result.roses { found.has(rose) }
  claim every rose in result.roses {
    every other in found {
      if rose.lineage.provenance?.rose == other.number { was_taken_from(rose.lineage, other) }
    }
  }

  var roses = List<KeptRose>()
  for rose in found.sorted_by(it => -it.number) {
    is_repeat = roses.last() is some(newer) and newer.number <= rose.number
    is_true = found.all(other => {
      rose.lineage.provenance?.rose != other.number or other.is_source_of(rose.lineage)
    })

    if roses.size < most_roses and is_true and not is_repeat { roses.push(rose) }
  }

  Nave { last_number: max(last_number, roses.first()?.number else 0), roses }
}

// Keeps a ride's rose, if anybody caught the tune.
pub fn Nave.keep(edit self, lineage: Lineage) -> KeptRose? {
  require (lineage.provenance?.rose else 0) <= @last_number
  claim (result is none) == (lineage.versions.size == 1)
  claim match result {
    some(rose) => rose.lineage == lineage
      and rose.number == old @last_number + 1
      and @roses == [rose] + (old @roses)[..min(old @roses.size, 11)]
    none => identical(self, old self)
  }

  if lineage.versions.size == 1 { return none }
  rose = KeptRose { number: @last_number + 1, lineage }
  @last_number = rose.number
  @roses.truncate(most_roses - 1)
  @roses.insert(0, rose)
  rose
}

pub fn Nave.remove(edit self, number: Int) {
  claim @roses == (old @roses).filter(rose => rose.number != number)

  @roses.retain(rose => rose.number != number)
}

// The rose that a family tree's opening was taken from, if that's still kept.
pub fn Nave.source_of(self, lineage: Lineage) -> KeptRose? {
  claim match result {
    some(rose) => @roses.has(rose) and was_taken_from(lineage, rose)
    none => every rose in @roses { not was_taken_from(lineage, rose) }
  }

  @roses.first_where(rose => rose.is_source_of(lineage))
}
