import ./helpers { ann, bob, brittle, cotton_socks, cy, earl_grey, gifts_in, loose, mint_tea }
import ./helpers { small_party, tea, wool_socks }

// The purchases for each of three empty bags, when Ann has asked for `wishes`.
fn bought(party: Setup, wishes: [GiftId]) -> List<List<GiftId>> {
  wished = Layout { bags: [Bag { owner: ann, to_buy: loose(wishes) }] }
  bags = [ann, bob, cy].map(owner => Bag { owner })
  shop(party, bags, wished).map(bag => gifts_in(bag.to_buy))
}

test "each gap is filled by the cheapest gift that suits" {
  var party = Setup { ..small_party(), budget: 100 }
  party.people[bob].declines = [:word("mint")]
  party.people[cy].declines = [:kind(tea), :gift(cotton_socks)]
  expect bought(party, []) == [[mint_tea, cotton_socks], [earl_grey, cotton_socks], [wool_socks]]
}

test "money that's too little for an essential isn't spent on an extra" {
  // The essentials come to $24. With $23, one pair of socks is missing, and $4 is left.
  short = bought(Setup { ..small_party(), budget: 23 }, [brittle])
  expect short == [[mint_tea, cotton_socks], [mint_tea, cotton_socks], [mint_tea]]
  expect not bought(Setup { ..small_party(), budget: 25.99 }, [brittle])[0].has(brittle)
  expect bought(Setup { ..small_party(), budget: 26 }, [brittle])[0].has(brittle)
}

test "an essential that no shop has doesn't hold up the extras" {
  var party = Setup { ..small_party(), budget: 11 }
  for id in [wool_socks, cotton_socks] { party.gifts[id].is_for_sale = false }
  expect bought(party, [brittle, wool_socks]) == [[mint_tea, brittle], [mint_tea], [mint_tea]]
}

test "everyone gets one of an essential before anyone gets two" {
  var party = Setup { ..small_party(), budget: 12 }
  party.kinds[tea].per_bag = 2
  expect bought(party, []).map(gifts => gifts.size) == [2, 1, 1]
}

test "a wish for a dearer essential is followed" {
  expect bought(Setup { ..small_party(), budget: 100 }, [wool_socks])[0] == [wool_socks, mint_tea]
}
