// Keeps the nave in the browser. Each rose and each pin has a key to itself, so that neither damage
// to one nor another tab's save can spoil the rest.
import json
import storage
import ./rules/lineage { Lineage }
import ./rules/nave { KeptRose, Nave }

const prefix = "rose/"
const pin_prefix = "rose/pin/"
const last_number_key = "rose/last"

pub var kept = Nave([], 0)

// These make up for what the browser has refused to store or to erase, until a reload.
pub var unstored = List<KeptRose>()
var unerased = List<KeptRose>()

live other_tabs = storage.watch(prefix, on.outside_change: read_again())

fn key_of(number: Int) -> Text { "{prefix}{number}" }
fn pin_key_of(number: Int) -> Text { "{pin_prefix}{number}" }
fn number_in(text: Str?) -> Size? { Size.of(try (try text).to_int()) }

// This comes before every visit and every change, since a frozen tab doesn't hear the others.
pub fn read_again() {
  var found = copy @unstored
  var last_number = max(@kept.last_number, number_in(Storage.get(:local, last_number_key)) else 0)
  keys = Storage.keys(:local)
  for key in keys {
    number = number_in(key.strip_prefix(pin_prefix) else key.strip_prefix(prefix)) else continue

    // Even a rose that can't be read has used up its number, and so has a pin that's left behind.
    last_number = max(last_number, number)
    rose = json.try_decode<KeptRose>(Storage.get(:local, key) else continue) else continue
    is_hidden = @unerased.has(rose) or @unstored.any(own => own.number == number)
    if key == key_of(rose.number) and not is_hidden { found.push(rose) }
  }

  pins = Set.of(found.map(rose => rose.number).filter(number => keys.has(pin_key_of(number))))
  @kept = Nave(found, last_number, pins: pins)
}

pub fn keep(lineage: Lineage) -> KeptRose? {
  read_again()
  before = copy @kept.roses
  rose = try @kept.keep(lineage)
  store_last_number()
  is_stored = Storage.set_if_unchanged(:local, key_of(rose.number), none, json.encode(rose))
  if not is_stored { @unstored.push(rose) }

  // A stored rose isn't erased for the sake of one that won't outlast a reload.
  for oldest in before.filter(it => not @kept.roses.has(it)) {
    forget(oldest, may_erase: is_stored)
  }

  rose
}

pub fn remove(rose: KeptRose) {
  read_again()

  // Its key may have been the last record that its number is used.
  store_last_number()
  if not @kept.roses.has(rose) { return }
  @kept.remove(rose.number)
  forget(rose)
}

pub fn pin(rose: KeptRose) {
  read_again()
  if not @kept.roses.has(rose) or not @kept.can_pin(rose.number) { return }
  @kept.pin(rose.number)
  _ = Storage.set(:local, pin_key_of(rose.number), "pinned")
}

pub fn unpin(rose: KeptRose) {
  read_again()
  if erase_pin(rose) { @kept.unpin(rose.number) }
}

fn erase_pin(rose: KeptRose) -> Bool { Storage.set(:local, pin_key_of(rose.number), none) }

fn store_last_number() {
  _ = Storage.set(:local, last_number_key, "{@kept.last_number}")
}

fn forget(rose: KeptRose, may_erase: Bool = true) {
  if @unstored.has(rose) {
    @unstored.retain(other => other != rose)
  } else if may_erase and Storage.set(:local, key_of(rose.number), none) {
    _ = erase_pin(rose)
  } else {
    @unerased.push(rose)
  }
}
