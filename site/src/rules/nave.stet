// The roses that are kept.
import json { Json }
import ./lineage { Lineage }

pub const most_roses = 12

// A stored rose can't be read unless it meets this condition, and its family tree's claims.
pub data KeptRose { key number: Int, lineage: Lineage }
  where number >= 1 and lineage.versions.size >= 2

pub KeptRose is Json { is_saved = true }

// `last_number` is the highest that has been given out, whether or not its rose is still here.
pub type Nave { pub readonly roses: List<KeptRose>, pub readonly last_number: Int }
  claim @roses.size <= 12 and @last_number >= 0
  claim every rose in @roses { rose.number <= @last_number }
  // The newest comes first, and no two share a number.
  claim every later in 0..@roses.size {
    every at in 0..later { @roses[at].number > @roses[later].number }
  }
  // A kept rose never changes, and its number is never given to another.
  claim every pub method {
    @last_number >= old @last_number
      and every rose in @roses { rose.number > old @last_number or (old @roses).has(rose) }
  }

// The nave that has the newest of these roses, which may be in any order.
pub fn Nave.new(found: [KeptRose], last_number: Int) -> Nave {
  require last_number >= 0
  claim result.last_number >= last_number
  claim every rose in result.roses { found.has(rose) }

  var roses = List<KeptRose>()
  for rose in found.sorted_by(it => -it.number) {
    is_repeat = roses.last() is some(newer) and newer.number <= rose.number
    if roses.size < most_roses and not is_repeat { roses.push(rose) }
  }

  Nave { last_number: max(last_number, roses.first()?.number else 0), roses }
}

// Keeps a ride's rose, if anybody caught the tune.
pub fn Nave.keep(edit self, lineage: Lineage) -> KeptRose? {
  claim (result is none) == (lineage.versions.size == 1)
  claim match result {
    some(rose) => rose.lineage == lineage
      and rose.number == old @last_number + 1
      and @roses == [rose] + (old @roses)[..min(old @roses.size, 11)]
    none => identical(self, old self)
  }

  if lineage.versions.size == 1 { return none }
  rose = KeptRose { number: @last_number + 1, lineage }
  @last_number = rose.number
  @roses.truncate(most_roses - 1)
  @roses.insert(0, rose)
  rose
}

pub fn Nave.remove(edit self, number: Int) {
  claim @roses == (old @roses).filter(rose => rose.number != number)

  @roses.retain(rose => rose.number != number)
}
