// The people who ride the bus.
import random
import ./tune { Glass, Quirk, Shopping, pane_count }

pub type Headwear =
  | bun
  | curls
  | bowler
  | headscarf
  | bobble_hat
  | long_hair
  | bald
  | flat_cap
  | turban

pub data Looks {
  headwear: Headwear,
  skin: Int where 0 <= it < 5,
  hair: Int where 0 <= it < 5,
  has_beard: Bool,
  has_glasses: Bool,
}

// `ticket` counts the passengers of one ride from 0, in the order that they board.
pub data Passenger { ticket: Size, name: Text, quirk: Quirk, looks: Looks }

const names: List<Text> = """
  Maud Bede Priya Kwame Agnes Omar Hilda Colin Mei Tariq Doris Alban Zainab Keith Ines Dunstan
  Beryl Sanjay Noor Cuthbert Yuki Nigel Amara Pavel Edith Idris Sheila Mateo Bridget Femi Gladys
  Anselm Leila Trevor Oona Jin Mavis Rashid Ursula Barry Farah Wilfrid Rosa Emeka Enid Stavros
  Asha Clive Thea Hamid Winnie Aidan Marta Derek Imani Osric Pearl Arjun Greta Lenny Sadie Bruno
  Nadia Giles
  """.split('\n')
  .list()
  .flat_map(line => line.split(' ').list().map(name => Text(name)))

// The holder of a ticket, on the ride that has this seed. Names, coats, hats and shopping are dealt
// from shuffled packs, so that a busload has few repeats.
pub fn with_ticket(seed: Int, ticket: Size) -> Passenger {
  var rng = random.stream(seed, ticket)
  coat = Glass.all[dealt(seed, ticket, Glass.all.size)]
  scarf = contrast(coat)
  name_number = dealt(seed, ticket, names.size)
  headwear = Headwear.all[dealt(seed, ticket, Headwear.all.size)]

  // Every second name in the list is a man's.
  has_beard = name_number % 2 == 1 and headwear != :headscarf and rng.chance(0.6)
  Passenger {
    ticket,
    name: names[name_number],
    quirk: Quirk {
      coat,
      scarf,
      shopping: Shopping.all[dealt(seed, ticket, Shopping.all.size)],
      weak_pane: rng.below(pane_count),
    },
    looks: Looks {
      headwear,
      skin: rng.below(5),
      hair: rng.below(5),
      has_beard,
      has_glasses: rng.chance(0.3),
    },
  }
}

// They have the same name, face, coat and shopping, whichever ride they're on.
pub spec fn is_same_person(one: Passenger, other: Passenger) -> Bool {
  one.name == other.name and one.looks == other.looks and one.quirk == other.quirk
}

// Commuters are named as saints are, as in "Maud of the Leek".
pub fn Passenger.title(self) -> Text { "{@name} of the {tune.capitalized(@quirk.shopping.name)}" }

table contrast(coat: Glass) -> Glass {
  :ruby or :sapphire or :violet => :gold
  :amber or :pink               => :turquoise
  :gold                         => :violet
  :emerald                      => :pink
  :turquoise                    => :ruby
}

fn dealt(seed: Int, ticket: Size, pack_size: Size) -> Int {
  var pack = List.filled_by(pack_size, card => card)
  var rng = random.stream(seed, -pack_size)
  rng.shuffle(edit pack)
  pack[ticket % pack_size]
}
