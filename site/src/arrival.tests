import ./helpers { ann, bob, cy, earl_grey, gifts_in, loose, mint_tea, small_party, tea }
import ./setup { Gift }

const chai = GiftId(6)

// Each bag's things and its list once `count` of a tea have come, when each needs two teas.
fn after(bags: [Bag], id: GiftId, count: Size) -> List<(List<GiftId>, List<GiftId>)> {
  var party = small_party()
  party.kinds[tea].per_bag = 2
  party.gifts[chai] = Gift { name: "Chai", kind: tea, value: 6 }
  party.people[cy].declines = [:gift(earl_grey)]
  deliver(party, bags, id, count).map(bag => (gifts_in(bag.items), gifts_in(bag.to_buy)))
}

test "each need is met all round the bags, one thing at a time, before the next" {
  bags = [
    Bag { owner: ann, to_buy: loose([mint_tea, mint_tea, chai]) },
    Bag { owner: bob, to_buy: loose([chai, chai]) },
    Bag { owner: cy, to_buy: loose([chai, mint_tea, chai]) },
  ]

  // Bob needs both of his, and Cy needs one. Ann's and Cy's other only even out.
  gained = List.filled_by(8, count => after(bags, chai, count).map(bag => bag.0.size))
  expect gained
    == [[0, 0, 0], [0, 1, 0], [0, 1, 1], [0, 2, 1], [1, 2, 1], [1, 2, 2], [2, 2, 2], [2, 2, 2]]
  expect after(bags, chai, 7).map(bag => copy bag.1) == [[mint_tea], [], [mint_tea]]
}

test "a gap with nothing listed is filled first, then the dearest, and extras stay" {
  short = Bag { owner: ann, to_buy: loose([mint_tea]) }
  expect after([short], chai, 1) == [([chai], [mint_tea])]
  expect after([short], chai, 3) == [([chai, chai], [])]

  full = Bag { owner: ann, to_buy: loose([earl_grey, mint_tea, earl_grey]) }
  expect after([full], chai, 1) == [([chai], [mint_tea, earl_grey])]
  expect after([full], chai, 3) == [([chai, chai], [earl_grey])]
}

test "a gap with a pinned thing to buy is skipped, and so is a bag that the gift doesn't suit" {
  chosen = Item { gift: chai, is_pinned: true }
  bags = [Bag { owner: ann, to_buy: [chosen] + loose([mint_tea]) }, Bag { owner: cy }]
  expect after(bags, earl_grey, 9) == [([earl_grey], [chai]), ([], [])]
}

test "a pinned thing to buy arrives with its pin, and only a bag that gains loses its tick" {
  chosen = Item { gift: mint_tea, is_pinned: true }
  bags = [
    Bag { owner: ann, to_buy: [chosen], is_packed: true },
    Bag { owner: bob, is_packed: true },
    Bag { owner: cy, is_packed: true },
  ]
  expect deliver(small_party(), bags, mint_tea, 2)
    == [Bag { owner: ann, items: [chosen] }, Bag { owner: bob, items: loose([mint_tea]) }, bags[2]]
}
