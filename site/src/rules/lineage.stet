// The family tree of one ride's tunes.
import json { Json }
import ./passenger { Passenger }
import ./tune { Glass, PaneNumber, Tune, differs_only_at, garble, has_ad_words }

// Which version this one was caught from, and which pane changed on the way.
pub data Source { parent: Size, pane: PaneNumber }

pub data Version { singer: Passenger, tune: Tune, source: Source? }

// The version of a kept rose that a ride began from, and how many hops and rides had led to it.
pub data Provenance { rose: Int, version: Size, hops: Size, rides: Size }
  where rose >= 1 and rides >= 1

// A version's number is its position in `versions`, which is the order that they were caught in.
pub type Lineage { pub readonly versions: List<Version>, pub readonly provenance: Provenance? }
  claim @versions.size >= 1 and @versions[0].source is none
  claim every number in 1..@versions.size { is_true_child(@versions, number) }
  // An opening has misheard words only if it was brought from a rose.
  claim @provenance is not none or has_ad_words(@versions[0].tune)

pub Lineage is Json

// It comes from an earlier version, and differs from that by one pane, which has its singer's own
// color and is misheard as their shopping.
spec fn is_true_child(versions: [Version], number: Int) -> Bool {
  child = versions[number]
  source = child.source else return false
  stain = child.tune[source.pane].glass
  source.parent < number
    and differs_only_at(versions[source.parent].tune, child.tune, source.pane)
    and stain == stain_for(versions[source.parent].tune, child.singer)
    and child.tune[source.pane].misheard == child.singer.quirk.shopping
}

spec fn stain_for(heard: Tune, singer: Passenger) -> Glass {
  quirk = singer.quirk
  if heard.all(pane => pane.glass == quirk.coat) { quirk.scarf } else { quirk.coat }
}

pub fn Lineage.new(singer: Passenger, tune: Tune, provenance: Provenance? = none) -> Lineage {
  require provenance is not none or has_ad_words(tune)
  claim result.versions == [Version { singer, tune, source: none }]
    and result.provenance == provenance

  Lineage { versions: [Version { singer, tune, source: none }], provenance }
}

// Adds the version that `singer` catches from version `parent`, and returns its number.
pub fn Lineage.pass_on(edit self, parent: Size, singer: Passenger) -> Size {
  require parent < @versions.size
  claim result == old @versions.size and @versions.size == result + 1
  claim @extends(old self)
  claim @versions[result].singer == singer and @versions[result].source?.parent == parent

  (tune, pane) = garble(@versions[parent].tune, singer.quirk)
  @versions.push(Version { singer, tune, source: Source { parent, pane } })
  @versions.size - 1
}

// Every version of the earlier tree is still here, unchanged, and it came from the same place.
pub spec fn Lineage.extends(self, earlier: Lineage) -> Bool {
  earlier.versions.size <= @versions.size
    and @provenance == earlier.provenance
    and every number in 0..earlier.versions.size { @versions[number] == earlier.versions[number] }
}

pub fn Lineage.newest(self) -> Size { @versions.size - 1 }

pub fn Lineage.children(self, parent: Size) -> List<Size> {
  var found = List<Size>()
  for number, version in @versions {
    if version.source?.parent == parent { found.push(number) }
  }

  found
}

// This version, its parent, and so on back to the original.
pub fn Lineage.ancestry(self, number: Size) -> List<Size> {
  var line: List<Size> = [number], oldest = number
  while @versions[oldest].source is some(source) {
    oldest = source.parent
    line.push(oldest)
  }

  line
}

// How many hops this version is from the original.
pub fn Lineage.hops(self, number: Size) -> Int { @ancestry(number).size - 1 }

pub fn Lineage.most_hops(self) -> Int {
  List.filled_by(@versions.size, number => @hops(number)).max() else 0
}

// These count the rides before this one too, back to the one that began with a new tune.
pub fn Lineage.earlier_hops(self) -> Int { @provenance?.hops else 0 }
pub fn Lineage.rides(self) -> Int { (@provenance?.rides else 0) + 1 }
