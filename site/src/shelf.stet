// The nave's keys in the browser's storage. Each rose and each pin has a key to itself, so that
// neither damage to one nor another tab's save can spoil the rest. A write returns false if the
// browser refuses it.
import json
import ./rules/nave { KeptRose, Stock }

pub const prefix = "rose/"
const pin_prefix = "rose/pin/"
const last_number_key = "rose/last"

fn key_of(number: Int) -> Text { "{prefix}{number}" }
pub fn pin_key_of(number: Int) -> Text { "{pin_prefix}{number}" }
fn number_in(text: Str?) -> Size? { Size.of(try (try text).to_int()) }

// The stored roses that can be read, and the pins on them.
pub fn scan() -> Stock {
  var stock = Stock { last_number: number_in(Storage.get(:local, last_number_key)) else 0 }
  for key in Storage.keys(:local) {
    number = number_in(key.strip_prefix(pin_prefix) else key.strip_prefix(prefix)) else continue

    // Even a rose that can't be read has used up its number, and so has a pin that's left behind.
    stock.last_number = max(stock.last_number, number)
    rose = json.try_decode<KeptRose>(Storage.get(:local, key) else continue) else continue
    if key != key_of(rose.number) { continue }
    stock.roses.push(rose)
    if Storage.get(:local, pin_key_of(number)) is not none { stock.pins.add(number) }
  }

  stock
}

// It never overwrites a rose that another tab has stored under the same number.
pub fn store_rose(rose: KeptRose) -> Bool {
  Storage.set_if_unchanged(:local, key_of(rose.number), none, json.encode(rose))
}

pub fn erase_rose(number: Int) -> Bool { Storage.set(:local, key_of(number), none) }
pub fn store_pin(number: Int) -> Bool { Storage.set(:local, pin_key_of(number), "pinned") }
pub fn erase_pin(number: Int) -> Bool { Storage.set(:local, pin_key_of(number), none) }
pub fn store_last_number(number: Int) -> Bool { Storage.set(:local, last_number_key, "{number}") }
