import ./bag { Bag, Layout }
import ./helpers { ann, bob, brittle, cotton_socks, earl_grey, gifts_in, loose, mint_tea }
import ./helpers { small_party, wool_socks }
import ./setup { Budget, GiftId, Setup }

// Nothing is essential, and only these gifts are for sale.
fn party_selling(for_sale: [GiftId], budget: Budget) -> Setup {
  var party = Setup { ..small_party(), budget }
  for id in party.kinds.keys() { party.kinds[id].per_bag = 0 }
  for id in party.gifts.keys() {
    party.gifts[id].is_for_sale = for_sale.has(id)
    party.gifts[id].donated = 1
  }

  party
}

// Ann has $8, Bob has $2, and Cy has nothing.
fn topped_up(party: Setup) -> List<List<GiftId>> {
  bags = [
    Bag { owner: ann, items: loose([wool_socks]) },
    Bag { owner: bob, items: loose([brittle]) },
  ]
  top_up(Plan(party, Layout { bags })).bags.map(bag => gifts_in(bag.to_buy))
}

test "with enough money, each bag is brought up to the fullest and no further" {
  party = party_selling([earl_grey, mint_tea], 500)
  expect topped_up(party) == [[], [mint_tea, mint_tea], [earl_grey, earl_grey]]
}

test "with little money, the thinnest bag is helped most" {
  expect topped_up(party_selling([brittle], 2)) == [[], [], [brittle]]
  expect topped_up(party_selling([brittle], 7)) == [[], [brittle], [brittle, brittle]]
  expect topped_up(party_selling([cotton_socks], 9)) == [[], [], [cotton_socks]]
}

test "nothing that's free is bought, and only a few of anything that's very cheap" {
  var party = party_selling([mint_tea, earl_grey], 500)
  party.gifts[mint_tea].value = 0
  party.gifts[earl_grey].value = 0.01
  expect topped_up(party)[2] == List.filled(6, earl_grey)
}
