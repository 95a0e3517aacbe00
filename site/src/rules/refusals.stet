// What the browser has refused to store or to erase. A tab makes up for that until it's reloaded,
// and no other tab knows of it.
import ./nave { KeptRose, Nave, Stock, most_roses }

pub type Refusals {
  // This tab shows these, though they aren't in the storage.
  unstored_roses: List<KeptRose> = [],
  // This tab hides these, though they're still in the storage. The first to be hidden comes first.
  unerased_roses: List<KeptRose> = [],
  // For each pin that isn't stored, its rose's number, and the last number as the pin was set.
  unstored_pins: Map<Int, Int> = Map(),
}

pub fn Refusals.new() -> Refusals { Refusals {} }

pub fn Refusals.holds_rose(self, rose: KeptRose) -> Bool { @unstored_roses.has(rose) }
pub fn Refusals.held_pins(self) -> Set<Int> { Set.of(@unstored_pins.keys()) }

pub fn Refusals.hold_rose(edit self, rose: KeptRose) { @unstored_roses.push(rose) }

pub fn Refusals.hold_pin(edit self, number: Int, last_number: Int) {
  @unstored_pins[number] = last_number
}

// Keeps a rose out of this tab's nave, without erasing it.
pub fn Refusals.hide_rose(edit self, rose: KeptRose) {
  if @holds_rose(rose) {
    @unstored_roses.retain(other => other != rose)
  } else {
    @unerased_roses.push(rose)
  }
}

// Returns false if this tab wasn't holding that pin.
pub fn Refusals.drop_pin(edit self, number: Int) -> Bool {
  @unstored_pins.swap_remove(number) is not none
}

// Turns what's stored into what would have been, had the browser refused nothing. `shown` is this
// tab's nave until now. A refusal that no longer matters is forgotten.
pub fn Refusals.make_up_for(edit self, take stored: Stock, shown: Nave) -> Stock {
  last_number = max(stored.last_number, shown.last_number)

  // Another tab may have given an unstored rose's number to one of its own.
  stored.roses.retain(rose => not @unstored_roses.any(own => own.number == rose.number))
  @hold_pinned_roses(shown.roses, stored.roses, last_number)

  // A pin is no longer held once another tab has stored it.
  var pins = stored.pins.filter(number => stored.roses.any(rose => rose.number == number))
  @unstored_pins.retain((number, _) => not pins.has(number))
  pins.extend(@unstored_pins.keys())

  // A rose is no longer hidden once another tab has erased it or pinned it.
  @unerased_roses.retain(rose => stored.roses.has(rose) and not pins.has(rose.number))
  stored.roses.retain(rose => not @unerased_roses.has(rose))
  Stock { roses: @unstored_roses + stored.roses, pins, last_number }
}

// Another tab can't see a pin that isn't stored, and may push its rose out, so this tab holds on to
// that rose. If there's been no new rose since the pin, it can only have been removed by hand.
fn Refusals.hold_pinned_roses(edit self, shown: [KeptRose], stored: [KeptRose], last_number: Int) {
  for rose in shown {
    last_when_pinned = @unstored_pins.get(rose.number) else continue
    if stored.has(rose) or @holds_rose(rose) { continue }
    if last_number > last_when_pinned { @hold_rose(rose) } else { _ = @drop_pin(rose.number) }
  }
}

// A rose that was held for its pin's sake may be too old for a place, once that pin has given way.
pub fn Refusals.drop_placeless_roses(edit self, fresh: Nave) {
  @unstored_roses.retain(rose => fresh.roses.has(rose) or not fresh.gave_way.has(rose.number))
}

// The storage has twelve places too. A hidden rose may stay in one that the nave leaves empty, or
// that an unstored rose doesn't use. If there are too few of those, this gives up the rose that has
// been hidden the longest.
pub fn Refusals.take_surplus_rose(edit self, shown: Nave) -> KeptRose? {
  empty_places = most_roses - shown.roses.size
  spare_places = empty_places + @unstored_roses.size
  if @unerased_roses.size > spare_places { @unerased_roses.remove(0) } else { none }
}
