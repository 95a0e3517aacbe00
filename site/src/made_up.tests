// Roses that no ride made, which the page tests put straight into the storage.
import json
import test_tabs { BrowserTab }
import ./rules/lineage { Lineage, Provenance }
import ./rules/nave { KeptRose }
import ./rules/passenger { Passenger, with_ticket }
import ./rules/tune { advertisement }
import ./visitor { board }

// Stores a rose in which the first of two singers passed the ad to the second. The page isn't told,
// and finds it when the nave is next opened.
pub fn store_rose(
  tab: BrowserTab,
  number: Int,
  names: (Str, Str)? = none,
  provenance: Provenance? = none,
) {
  var lineage = Lineage(singer(number, 0, names?.0), advertisement, provenance: provenance)
  _ = lineage.pass_on(0, singer(number, 1, names?.1))
  tab.store(:local, "rose/{number}", json.encode(KeptRose { number, lineage }), is_heard: false)
}

fn singer(seed: Int, ticket: Size, name: Str?) -> Passenger {
  dealt = with_ticket(seed, ticket)
  Passenger { ..dealt, name: name else dealt.name }
}

// Stores a pin for each of Roses 1 to `count`.
pub fn store_pins(tab: BrowserTab, count: Int, is_heard: Bool = false) {
  for number in 1..=count {
    tab.store(:local, "rose/pin/{number}", "pinned", is_heard: is_heard)
  }
}

// Opens the nave, with this many roses already stored.
pub fn nave_of(count: Int) -> BrowserTab {
  tab = board()
  for number in 1..=count { store_rose(tab, number) }
  tab.click("Roses")
  tab
}

// Opens a full nave, whose roses have had so many rides that their words are as long as they get.
pub fn wordiest_nave() -> BrowserTab {
  tab = board()
  provenance = Provenance { rose: 988, version: 0, hops: 10_000, rides: 988 }
  for number in 989..=1000 {
    store_rose(tab, number, names: ("Cuthbert", "Dunstan"), provenance: provenance)
  }

  tab.click("Roses")
  tab
}
