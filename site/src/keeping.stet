// This tab's nave. Each change is made to a fresh list of what's stored, and is then written back.
import storage
import ./rules/lineage { Lineage }
import ./rules/nave { KeptRose, Nave, Stock, Warnings }
import ./rules/refusals { Refusals }
import ./shelf

pub var kept = Nave([], 0)

var refused = Refusals()

// The roses whose pins this tab has seen give way, until they're pinned again or removed.
var lost_pins = Set<Int>()

pub live warnings = Warnings {
  lost_pins: @lost_pins.keys().sorted().reversed(),
  unstored_roses: numbers_where(rose => @refused.holds_rose(rose)),
  unstored_pins: numbers_where(rose => @refused.held_pins().has(rose.number)),
}

live other_tabs = storage.watch(shelf.prefix, on.outside_change: read_again())

fn numbers_where(is_wanted: fn(KeptRose) -> Bool) -> List<Int> {
  @kept.roses.filter(is_wanted).map(rose => rose.number)
}

// This comes before every visit and every change, since a frozen tab doesn't hear the others.
pub fn read_again() { refill(take_stock()) }

fn take_stock() -> Stock { @refused.make_up_for(shelf.scan(), @kept) }

fn refill(stock: Stock) {
  fresh =
    Nave(stock.roses, stock.last_number, pins: stock.pins, unstored_pins: @refused.held_pins())
  erase_lost_pins(fresh)
  @refused.drop_placeless_roses(fresh)
  @kept = fresh
}

// A pin that has given way stays off, even once there's room for it again.
fn erase_lost_pins(fresh: Nave) {
  for number in fresh.gave_way { _ = erase_pin(number) }
  @lost_pins.extend(fresh.gave_way)
  @lost_pins.retain(number => not fresh.pins.has(number))
}

pub fn keep(lineage: Lineage) -> KeptRose? {
  read_again()
  before = copy @kept.roses
  rose = try @kept.keep(lineage)
  pushed_out = before.filter(it => not @kept.roses.has(it))
  _ = shelf.store_last_number(@kept.last_number)
  if shelf.store_rose(rose) {
    for oldest in pushed_out { erase_rose(oldest) }

    // If more than twelve were left stored, unpinning one could give its place to another.
    if @refused.take_surplus_rose(@kept) is some(surplus) { erase_rose(surplus) }
  } else {
    @refused.hold_rose(rose)

    // A stored rose isn't erased for the sake of one that won't outlast a reload.
    for oldest in pushed_out { @refused.hide_rose(oldest) }
  }

  rose
}

pub fn remove(rose: KeptRose) {
  read_again()

  // Its key may have been the last record that its number is used.
  _ = shelf.store_last_number(@kept.last_number)
  if not @kept.roses.has(rose) { return }
  if @kept.is_pinned(rose) { _ = erase_pin(rose.number) }
  @kept.remove(rose.number)
  @lost_pins.swap_remove(rose.number)
  erase_rose(rose)
}

pub fn set_pinned(rose: KeptRose, is_pinned: Bool) {
  // It writes nothing but this rose's pin, apart from erasing any that have just given way.
  claim before Storage.set(_, key, value) {
    key == shelf.pin_key_of(rose.number)
      or (value is none and last Nave.new returned fresh and is_lost_pin(key, fresh))
  }

  stock = take_stock()
  refill(stock)
  if is_pinned { pin(rose) } else { unpin(rose, stock) }
}

spec fn is_lost_pin(key: Str, fresh: Nave) -> Bool {
  any number in fresh.gave_way { key == shelf.pin_key_of(number) }
}

fn pin(rose: KeptRose) {
  if not @kept.roses.has(rose) or @kept.is_pinned(rose) or not @kept.can_pin(rose.number) { return }
  @kept.pin(rose.number)
  @lost_pins.swap_remove(rose.number)

  // Another tab may give an unstored rose's number to one of its own, which mustn't get the pin.
  is_stored = not @refused.holds_rose(rose) and shelf.store_pin(rose.number)
  if not is_stored { @refused.hold_pin(rose.number, @kept.last_number) }
}

fn unpin(rose: KeptRose, stock: Stock) {
  if not @kept.is_pinned(rose) or not erase_pin(rose.number) { return }
  @kept.unpin(rose.number)

  // A newer rose that was pushed out in its stead doesn't come back to take its place.
  for other in stock.roses {
    if other.number > rose.number and not @kept.roses.has(other) { @refused.hide_rose(other) }
  }
}

// Returns false if the pin is still stored.
fn erase_pin(number: Int) -> Bool { @refused.drop_pin(number) or shelf.erase_pin(number) }

fn erase_rose(rose: KeptRose) {
  is_erased = not @refused.holds_rose(rose) and shelf.erase_rose(rose.number)
  if not is_erased { @refused.hide_rose(rose) }
}
