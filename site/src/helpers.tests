// Small parties that the tests build on, and ways to read a plan back.
import ./bag { Item }
import ./moves { Pick }
import ./plan { Plan }
import ./setup { Gift, GiftId, Kind, KindId, Person, PersonId, Setup }

pub const tea = KindId(1)
pub const socks = KindId(2)
pub const sweets = KindId(3)

pub const ann = PersonId(1)
pub const bob = PersonId(2)
pub const cy = PersonId(3)

pub const earl_grey = GiftId(1)
pub const mint_tea = GiftId(2)
pub const wool_socks = GiftId(3)
pub const cotton_socks = GiftId(4)
pub const brittle = GiftId(5)

// Three people, who each need tea and socks. Nothing has been donated, and there's no money.
pub fn small_party() -> Setup {
  Setup {
    kinds: Map.of_pairs([
      (tea, Kind { name: "Tea", per_bag: 1 }),
      (socks, Kind { name: "Socks", per_bag: 1 }),
      (sweets, Kind { name: "Sweets" }),
    ]),
    gifts: Map.of_pairs([
      (earl_grey, Gift { name: "Earl Grey", kind: tea, value: 4, contains: ["caffeine"] }),
      (mint_tea, Gift { name: "Mint tea", kind: tea, value: 3 }),
      (wool_socks, Gift { name: "Wool socks", kind: socks, value: 8 }),
      (cotton_socks, Gift { name: "Cotton socks", kind: socks, value: 5 }),
      (brittle, Gift { name: "Peanut brittle", kind: sweets, value: 2 }),
    ]),
    people: Map.of_pairs([
      (ann, Person { name: "Ann" }),
      (bob, Person { name: "Bob" }),
      (cy, Person { name: "Cy" }),
    ]),
  }
}

// Worked out by hand, the bags come to this, with $14 of the $20 on the shopping list.
//   Ann  Earl Grey $4, Wool socks $8                                          $12
//   Bob  Mint tea $3, Peanut brittle $2, and to buy Cotton socks $5, brittle  $12
//   Cy   Mint tea $3, Peanut brittle $2, and to buy Cotton socks $5, brittle  $12
pub fn tea_party() -> Setup {
  var party = Setup { ..small_party(), occasion: "Tea Party", budget: 20 }
  party.people[ann].declines = [:word("nuts")]
  for who in [bob, cy] { party.people[who].declines = [:word("caffeine")] }
  party.gifts[earl_grey].donated = 1
  party.gifts[mint_tea].donated = 2
  party.gifts[wool_socks].donated = 1
  party.gifts[brittle].donated = 2
  party
}

pub fn loose(gifts: [GiftId]) -> List<Item> { gifts.map(gift => Item { gift }) }

pub fn gifts_in(items: [Item]) -> List<GiftId> { items.map(item => item.gift) }

// Each bag's gifts, whether they're on the table or to buy.
pub fn gifts_by_bag(plan: Plan) -> List<List<GiftId>> {
  plan.bags.map(bag => gifts_in(bag.items + bag.to_buy).sorted())
}

// Each thing that could be tapped.
pub fn picks_in(plan: Plan) -> List<Pick> {
  var picks = plan.spare.map(item => Pick { place: :spare, gift: item.gift })
  for bag in plan.bags {
    for at, item in bag.items + bag.to_buy {
      picks.push(Pick { place: :bag(bag.owner), gift: item.gift, is_to_buy: at >= bag.items.size })
    }
  }

  picks
}
