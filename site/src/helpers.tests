// A small party that the rules' tests build on.
import ./bag { Item }
import ./setup { Gift, GiftId, Kind, KindId, Person, PersonId, Setup }

pub const tea = KindId(1)
pub const socks = KindId(2)
pub const sweets = KindId(3)

pub const ann = PersonId(1)
pub const bob = PersonId(2)
pub const cy = PersonId(3)

pub const earl_grey = GiftId(1)
pub const mint_tea = GiftId(2)
pub const wool_socks = GiftId(3)
pub const cotton_socks = GiftId(4)
pub const brittle = GiftId(5)

// Three people, who each need tea and socks. Nothing has been donated, and there's no money.
pub fn small_party() -> Setup {
  Setup {
    kinds: Map.of_pairs([
      (tea, Kind { name: "Tea", per_bag: 1 }),
      (socks, Kind { name: "Socks", per_bag: 1 }),
      (sweets, Kind { name: "Sweets" }),
    ]),
    gifts: Map.of_pairs([
      (earl_grey, Gift { name: "Earl Grey", kind: tea, value: 4, contains: ["caffeine"] }),
      (mint_tea, Gift { name: "Mint tea", kind: tea, value: 3 }),
      (wool_socks, Gift { name: "Wool socks", kind: socks, value: 8 }),
      (cotton_socks, Gift { name: "Cotton socks", kind: socks, value: 5 }),
      (brittle, Gift { name: "Peanut brittle", kind: sweets, value: 2 }),
    ]),
    people: Map.of_pairs([
      (ann, Person { name: "Ann" }),
      (bob, Person { name: "Bob" }),
      (cy, Person { name: "Cy" }),
    ]),
  }
}

pub fn loose(gifts: [GiftId]) -> List<Item> { gifts.map(gift => Item { gift }) }

pub fn gifts_in(items: [Item]) -> List<GiftId> { items.map(item => item.gift) }
