// What a first visit shows, and what a new party starts with.
import ./setup { Gift, GiftId, Kind, KindId, Person, PersonId, Setup }

const tea = KindId(1)
const socks = KindId(2)
const puzzles = KindId(3)
const sweets = KindId(4)
const treats = KindId(5)

// The usual kinds of gift, and nothing else.
pub fn blank() -> Setup {
  Setup {
    kinds: Map.of_pairs([
      (tea, Kind { name: "Tea", emoji: "🍵", per_bag: 1 }),
      (socks, Kind { name: "Socks", emoji: "🧦", per_bag: 1 }),
      (puzzles, Kind { name: "Puzzles", emoji: "🧩", per_bag: 1 }),
      (sweets, Kind { name: "Sweets", emoji: "🍬", per_bag: 1 }),
      (treats, Kind { name: "Other treats", emoji: "🎁" }),
    ]),
  }
}

pub fn winter_social() -> Setup {
  var party = Setup { ..blank(), occasion: "Winter Social", budget: 50 }
  for at, gift in gifts() { party.gifts[GiftId(at + 1)] = gift }
  for at, person in people() { party.people[PersonId(at + 1)] = person }
  party
}

fn gifts() -> List<Gift> {
  [
    Gift { name: "Earl Grey", kind: tea, value: 4.50, donated: 4, contains: ["caffeine"] },
    Gift { name: "Chamomile", kind: tea, value: 3.50, donated: 2 },
    Gift { name: "Wool socks", kind: socks, value: 9, donated: 3, is_for_sale: false },
    Gift { name: "Slipper socks", kind: socks, value: 5, donated: 3 },
    Gift { name: "Jigsaw", kind: puzzles, value: 11, donated: 2, is_for_sale: false },
    Gift { name: "Crossword book", kind: puzzles, value: 4, donated: 3 },
    Gift { name: "Word search", kind: puzzles, value: 3, donated: 2 },
    Gift { name: "Peanut brittle", kind: sweets, value: 4, donated: 3, contains: ["sugar"] },
    Gift {
      name: "Shortbread",
      kind: sweets,
      value: 5.50,
      donated: 3,
      contains: ["sugar", "gluten"],
    },
    Gift { name: "Sugar-free mints", kind: sweets, value: 2, donated: 1 },
    Gift {
      name: "Knitted scarf",
      kind: treats,
      value: 12,
      donated: 1,
      is_for_sale: false,
      contains: ["wool"],
    },
    Gift { name: "Lavender soap", kind: treats, value: 3.50, donated: 3, contains: ["fragrance"] },
    Gift { name: "Note cards", kind: treats, value: 2.50, donated: 1 },
    Gift { name: "Lip balm", kind: treats, value: 1.50 },
  ]
}

fn people() -> List<Person> {
  [
    Person { name: "Ruth", declines: [:word("nuts")] },
    Person { name: "Walter", declines: [:word("sugar")] },
    Person { name: "Mei" },
    Person { name: "Harold", declines: [:kind(puzzles)] },
    Person { name: "Dolores", declines: [:word("caffeine"), :word("wool")] },
    Person { name: "Amos" },
    Person { name: "Pearl", declines: [:word("fragrance")] },
    Person { name: "Ignacio" },
  ]
}
