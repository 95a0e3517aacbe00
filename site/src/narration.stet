// The words that say what's happening, and what to do next.
import ./rules/lineage { Lineage }
import ./rules/nave { Nave, Warnings }
import ./rules/plan { seat_count }
import ./rules/ride { Ride }
import ./rules/route
import ./rules/tune { syllable }

// Says where a version came from.
pub fn story(lineage: Lineage, number: Size, is_source_kept: Bool) -> Text {
  version = lineage.versions[number]
  if number == 0 and lineage.provenance is some(provenance) {
    remark = if is_source_kept { "" } else { ", which is no longer kept" }
    return "{version.singer.name} brought it from Rose {provenance.rose}{remark}."
  }

  source = version.source else return "{version.singer.title()} is humming a mattress ad."
  parent = lineage.versions[source.parent]
  was = syllable(parent.tune, source.pane)
  now = syllable(version.tune, source.pane)
  color = version.tune[source.pane].glass.name
  change = if was == now { "“{was}” turned {color}" } else { "“{was}” became “{now}”, in {color}" }
  "{version.singer.name} caught it from {parent.singer.name}: {change}."
}

// The same change in a couple of words.
pub fn slip(lineage: Lineage, number: Size) -> Text {
  version = lineage.versions[number]
  source = version.source else return "the original"
  was = syllable(lineage.versions[source.parent].tune, source.pane)
  now = syllable(version.tune, source.pane)
  if was == now { "{was}, in {version.tune[source.pane].glass.name}" } else { "{was} → {now}" }
}

pub fn hint(ride: Ride) -> Text {
  match ride.stage {
    :depot if ride.cabin.lineage.provenance is not none =>
      "Drag the sun until the colors rest on somebody. Pressing a pane starts a new tune."
    :depot =>
      "Press the panes to set the tune. Then drag the sun until the colors rest on somebody."
    :stopped => "Four get off, and four fresh pairs of ears get on."
    :arriving | :terminus => "Terminus. All change, please."
    :moving if ride.cabin.seats.all(seat => seat.version() is not none) =>
      "The whole bus is humming. Ring the bell for fresh ears."
    :moving if ride.cabin.seats[..seat_count / 2].all(seat => seat.mood == :quiet) =>
      "Nobody upstairs has it. Drag the sun down to the road, at the end nearest a singer."
    :moving =>
      "Corners swing the sun. Drag it, or hold it still, to aim the light at someone in the shade."
  }
}

pub fn whereabouts(ride: Ride) -> Text {
  if ride.stage == :depot { return "The Depot" }
  if ride.is_over() { "The Terminus" } else { route.street_at(ride.road_ms).title }
}

pub fn tally(lineage: Lineage) -> Text {
  count = lineage.versions.size
  if count == 1 {
    return "Nobody caught the jingle. Dave will be disappointed."
  }

  hops = lineage.most_hops()
  this_ride = "One jingle got on, and {count} got off. The furthest is {hops.with_noun("hop", "hops")} from the original."
  if lineage.provenance is none { return this_ride }
  in_all = lineage.earlier_hops() + hops
  "{this_ride} That's {in_all.with_noun("hop", "hops")} in all, over {lineage.rides()} rides."
}

pub fn nave(kept: Nave, warnings: Warnings) -> Text {
  if kept.roses.is_empty() {
    return "No roses yet. To make one, rest the sun’s colors on a passenger until they catch the tune, and ride on to the terminus."
  }

  sentences = [
    giving_way(warnings.lost_pins),
    refusal(warnings.unstored_roses, "Rose", "Roses"),
    refusal(warnings.unstored_pins, "the pin on Rose", "the pins on Roses"),
  ].filter_map(sentence => sentence)
  if not sentences.is_empty() { return sentences.join(" ") }
  "Press a rose to open it. The nave holds twelve, and a thirteenth pushes out the oldest that isn’t pinned."
}

fn giving_way(numbers: [Int]) -> Text? {
  if numbers.is_empty() { return none }
  (noun, pins) = if numbers.size == 1 { ("Rose", "its pin") } else { ("Roses", "their pins") }
  list = numbers.map(number => "{number}").join(", ")
  "{noun} {list} lost {pins}, because only eleven can be pinned: the next rose needs a place."
}

fn refusal(numbers: [Int], one: Str, several: Str) -> Text? {
  if numbers.is_empty() { return none }
  (noun, pronoun) = if numbers.size == 1 { (one, "it") } else { (several, "they") }
  list = numbers.map(number => "{number}").join(", ")
  "This browser won’t store {noun} {list}, so {pronoun} will last only until a reload."
}

// These describe the picture for somebody who can't see it.
pub fn rose_picture(lineage: Lineage) -> Text {
  "A rose window of {lineage.versions.size.with_noun("version", "versions")} of the jingle."
}

pub fn bus_picture(ride: Ride) -> Text {
  hummers = ride.cabin.seats.filter(seat => seat.version() is not none)
  "A stained glass bus at {whereabouts(ride)}. Humming: {hummers.map(seat => seat.passenger.name).join(", ")}."
}
