// Keeps the nave in the browser. Each rose and each pin has a key to itself, so that neither damage
// to one nor another tab's save can spoil the rest.
import json
import storage
import ./rules/lineage { Lineage }
import ./rules/nave { KeptRose, Nave, most_roses }

const prefix = "rose/"
const pin_prefix = "rose/pin/"
const last_number_key = "rose/last"

pub var kept = Nave([], 0)

// These make up for what the browser has refused to store or to erase, until a reload.
pub var unstored = List<KeptRose>()
var unerased = List<KeptRose>()

// For each pin that isn't stored, its rose's number, and the last number as the pin was set.
pub var unstored_pins = Map<Int, Int>()

// The roses whose pins this tab has seen give way, until they're pinned again or removed.
pub var lost_pins = Set<Int>()

live other_tabs = storage.watch(prefix, on.outside_change: read_again())

fn key_of(number: Int) -> Text { "{prefix}{number}" }
fn pin_key_of(number: Int) -> Text { "{pin_prefix}{number}" }
fn number_in(text: Str?) -> Size? { Size.of(try (try text).to_int()) }

// This comes before every visit and every change, since a frozen tab doesn't hear the others.
// It returns the roses that it found, including any that have no place.
pub fn read_again() -> ignorable List<KeptRose> {
  var stored = List<KeptRose>()
  var last_number = max(@kept.last_number, number_in(Storage.get(:local, last_number_key)) else 0)
  for key in Storage.keys(:local) {
    number = number_in(key.strip_prefix(pin_prefix) else key.strip_prefix(prefix)) else continue

    // Even a rose that can't be read has used up its number, and so has a pin that's left behind.
    last_number = max(last_number, number)
    rose = json.try_decode<KeptRose>(Storage.get(:local, key) else continue) else continue
    if key == key_of(rose.number) and not @unstored.any(own => own.number == number) {
      stored.push(rose)
    }
  }

  hold_pinned(stored, last_number)
  var pins = Set.of(stored.map(rose => rose.number).filter(number => is_pin_stored(number)))
  @unstored_pins.retain((number, _) => not pins.has(number))
  pins.extend(@unstored_pins.keys())
  @unerased.retain(rose => stored.has(rose) and not pins.has(rose.number))
  found = @unstored + stored.filter(rose => not @unerased.has(rose))
  fresh = Nave(found, last_number, pins: pins, unstored_pins: Set.of(@unstored_pins.keys()))
  erase_lost_pins(fresh)
  @kept = fresh
  found
}

// A pin that has given way stays off, even once there's room for it again.
fn erase_lost_pins(fresh: Nave) {
  for number in fresh.gave_way { _ = erase_pin(number) }
  @lost_pins.extend(fresh.gave_way)
  @lost_pins.retain(number => not fresh.pins.has(number))

  // A rose that this tab held on to for its pin's sake may now be too old for a place.
  @unstored.retain(rose => fresh.roses.has(rose) or not fresh.gave_way.has(rose.number))
}

spec fn is_lost_pin(key: Str, fresh: Nave) -> Bool {
  any number in fresh.gave_way { key == pin_key_of(number) }
}

fn is_pin_stored(number: Int) -> Bool { Storage.get(:local, pin_key_of(number)) is not none }

// Another tab can't see a pin that isn't stored, and may push its rose out, so this tab holds on to
// that rose. If there's been no new rose since the pin, it can only have been removed by hand.
fn hold_pinned(stored: [KeptRose], last_number: Int) {
  for rose in @kept.roses {
    last_when_pinned = @unstored_pins.get(rose.number) else continue
    if stored.has(rose) or @unstored.has(rose) { continue }
    if last_number > last_when_pinned {
      @unstored.push(rose)
    } else {
      _ = @unstored_pins.swap_remove(rose.number)
    }
  }
}

pub fn keep(lineage: Lineage) -> KeptRose? {
  read_again()
  before = copy @kept.roses
  rose = try @kept.keep(lineage)
  store_last_number()
  is_stored = Storage.set_if_unchanged(:local, key_of(rose.number), none, json.encode(rose))
  if not is_stored { @unstored.push(rose) }

  // A stored rose isn't erased for the sake of one that won't outlast a reload.
  for oldest in before.filter(it => not @kept.roses.has(it)) {
    forget(oldest, may_erase: is_stored)
  }

  // But no more than twelve are left stored, or unpinning one could give its place to another.
  stored_count = @kept.roses.size - @unstored.size + @unerased.size
  if is_stored and stored_count > most_roses { forget(@unerased.remove(0)) }

  rose
}

pub fn remove(rose: KeptRose) {
  read_again()

  // Its key may have been the last record that its number is used.
  store_last_number()
  if not @kept.roses.has(rose) { return }
  if @kept.is_pinned(rose) { _ = erase_pin(rose.number) }
  @kept.remove(rose.number)
  @lost_pins.swap_remove(rose.number)
  forget(rose)
}

pub fn pin(rose: KeptRose) {
  claim before Storage.set(_, key, value) {
    key == pin_key_of(rose.number)
      or (value is none and last Nave.new returned fresh and is_lost_pin(key, fresh))
  }

  read_again()
  if not @kept.roses.has(rose) or @kept.is_pinned(rose) or not @kept.can_pin(rose.number) { return }
  @kept.pin(rose.number)
  @lost_pins.swap_remove(rose.number)

  // Another tab may give an unstored rose's number to one of its own, which mustn't get the pin.
  is_stored = not @unstored.has(rose) and Storage.set(:local, pin_key_of(rose.number), "pinned")
  if not is_stored { @unstored_pins[rose.number] = @kept.last_number }
}

pub fn unpin(rose: KeptRose) {
  claim before Storage.set(_, key, value) {
    key == pin_key_of(rose.number)
      or (value is none and last Nave.new returned fresh and is_lost_pin(key, fresh))
  }

  found = read_again()
  if not @kept.is_pinned(rose) or not erase_pin(rose.number) { return }
  @kept.unpin(rose.number)

  // A newer rose that was pushed out in its stead doesn't come back to take its place.
  for other in found.filter(it => it.number > rose.number and not @kept.roses.has(it)) {
    forget(other, may_erase: false)
  }
}

fn erase_pin(number: Int) -> Bool {
  @unstored_pins.swap_remove(number) is not none or Storage.set(:local, pin_key_of(number), none)
}

fn store_last_number() {
  _ = Storage.set(:local, last_number_key, "{@kept.last_number}")
}

fn forget(rose: KeptRose, may_erase: Bool = true) {
  if @unstored.has(rose) {
    @unstored.retain(other => other != rose)
  } else if not (may_erase and Storage.set(:local, key_of(rose.number), none)) {
    @unerased.push(rose)
  }
}
