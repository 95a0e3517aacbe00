// A tune is eight panes of glass. A pane's color is its note, and it carries one sung syllable.

pub const pane_count = 8

// The colors run up a major scale.
pub table Glass | note: Str | semitones: Int {
  ruby          | "do"      | 0
  amber         | "re"      | 2
  gold          | "mi"      | 4
  emerald       | "fa"      | 5
  turquoise     | "sol"     | 7
  sapphire      | "la"      | 9
  violet        | "ti"      | 11
  pink          | "do′"     | 12
}

// People mishear a syllable as whatever they've just bought.
pub type Shopping = leek | bread | cod | cheese | fern | cake | lamp | duck | milk | pear | cat

pub data Pane { glass: Glass, misheard: Shopping? = none }
pub type PaneNumber = Int where 0 <= it < pane_count
pub type Tune = [Pane; pane_count]

// How one person gets a tune wrong. They stain the first pane that they can, from `weak_pane` on.
pub data Quirk { coat: Glass, scarf: Glass, shopping: Shopping, weak_pane: PaneNumber }
  where coat != scarf

const syllables: [Str; pane_count] = ["sleep", "like", "a", "saint", "at", "Mat", "tress", "Dave’s"]

pub const advertisement =
  of([:pink, :turquoise, :sapphire, :gold, :emerald, :turquoise, :amber, :ruby])

pub fn of(colors: [Glass; pane_count]) -> Tune {
  var tune = [Pane { glass: :ruby }; pane_count]
  for at, glass in colors { tune[at] = Pane { glass } }
  tune
}

pub fn has_ad_words(tune: Tune) -> Bool { tune.all(pane => pane.misheard is none) }

// The same colors, with no word misheard.
pub fn with_ad_words(tune: Tune) -> Tune {
  claim every at in 0..pane_count { result[at] == Pane { glass: tune[at].glass } }

  var plain = tune
  for edit pane in plain { pane.misheard = none }
  plain
}

// The color that's this many notes higher, going round from the top of the scale to the bottom.
pub fn Glass.raised(self, notes: Int) -> Glass {
  Glass.all[(Int(self) + notes).floor_mod(Glass.all.size)]
}

// The pane at `at` has another color, and all the others are untouched.
pub spec fn differs_only_at(parent: Tune, child: Tune, at: PaneNumber) -> Bool {
  parent[at].glass != child[at].glass
    and every other in 0..pane_count { other == at or parent[other] == child[other] }
}

// Returns the tune as this person hums it, and which pane they stained. A tune that's already all
// the color of their coat takes the color of their scarf, so that there's always a change to see.
pub fn garble(tune: Tune, quirk: Quirk) -> (Tune, PaneNumber) {
  claim differs_only_at(tune, result.0, result.1)
  claim result.0[result.1].glass
    == if tune.all(pane => pane.glass == quirk.coat) { quirk.scarf } else { quirk.coat }

  (at, glass) = match stainable_pane(tune, quirk) {
    some(found) => (found, quirk.coat)
    none => (quirk.weak_pane, quirk.scarf)
  }

  var garbled = tune
  garbled[at] = Pane { glass, misheard: quirk.shopping }
  (garbled, at)
}

fn stainable_pane(tune: Tune, quirk: Quirk) -> PaneNumber? {
  for at in quirk.weak_pane..pane_count {
    if tune[at].glass != quirk.coat { return at }
  }

  for at in 0..quirk.weak_pane {
    if tune[at].glass != quirk.coat { return at }
  }

  none
}

pub fn syllable(tune: Tune, at: PaneNumber) -> Text {
  word = tune[at].misheard?.name else syllables[at]

  // The first word and the shop's name keep their capitals, whatever they've turned into.
  if at is 0 | 5 | 7 { capitalized(word) } else { word }
}

pub fn capitalized(word: Str) -> Text { word[..1].upper_ascii() + word[1..] }

pub fn lyric(tune: Tune) -> Text {
  opening = List.filled_by(6, at => syllable(tune, at)).join(" ")
  hyphen = if tune[5].misheard is none and tune[6].misheard is none { "" } else { "-" }
  "{opening}{hyphen}{syllable(tune, 6)} {syllable(tune, 7)}"
}
