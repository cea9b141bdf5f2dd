import ./helpers { ann, bob, brittle, cotton_socks, cy, earl_grey, gifts_in, loose, mint_tea }
import ./helpers { small_party, socks, tea, wool_socks }
import ./setup { Budget }

// What's to buy for each of three empty bags, when Ann has asked for `wishes`.
fn listed(party: Setup, wishes: [GiftId]) -> List<List<GiftId>> {
  wished = Layout { bags: [Bag { owner: ann, to_buy: loose(wishes) }] }
  bags = [ann, bob, cy].map(owner => Bag { owner })
  shop(party, bags, wished).map(bag => gifts_in(bag.to_buy))
}

test "each gap is filled by the cheapest gift that suits" {
  var party = Setup { ..small_party(), budget: 100 }
  party.people[bob].declines = [:word("mint")]
  party.people[cy].declines = [:kind(tea), :gift(cotton_socks)]
  expect listed(party, []) == [[mint_tea, cotton_socks], [earl_grey, cotton_socks], [wool_socks]]
}

test "money that's too little for an essential isn't spent on an extra" {
  // The essentials come to $24. With $23, one pair of socks is missing, and $4 is left.
  short = listed(Setup { ..small_party(), budget: 23 }, [brittle])
  expect short == [[mint_tea, cotton_socks], [mint_tea, cotton_socks], [mint_tea]]
  expect not listed(Setup { ..small_party(), budget: 25.99 }, [brittle])[0].has(brittle)
  expect listed(Setup { ..small_party(), budget: 26 }, [brittle])[0].has(brittle)
}

test "an essential that no shop has doesn't hold up the extras" {
  var party = Setup { ..small_party(), budget: 11 }
  for id in [wool_socks, cotton_socks] { party.gifts[id].is_for_sale = false }
  expect listed(party, [brittle, wool_socks]) == [[mint_tea, brittle], [mint_tea], [mint_tea]]
}

test "everyone gets one of an essential before anyone gets two" {
  var party = Setup { ..small_party(), budget: 12 }
  party.kinds[tea].per_bag = 2
  expect listed(party, []).map(gifts => gifts.size) == [2, 1, 1]
}

test "a wish for a dearer essential is followed" {
  expect listed(Setup { ..small_party(), budget: 100 }, [wool_socks])[0] == [wool_socks, mint_tea]
}

// What's kept of a list for Ann, Bob and Cy, whose bags are empty and who need only tea.
fn kept(budget: Budget, lists: [List<Item>]) -> List<List<GiftId>> {
  var party = Setup { ..small_party(), budget }
  party.kinds[socks].per_bag = 0
  bags = List.filled_by(3, at => Bag { owner: [ann, bob, cy][at], to_buy: lists[at] })
  keep_to_list(party, bags).map(bag => gifts_in(bag.to_buy))
}

test "a list loses only what there isn't the money for: extras first, and the dearest first" {
  lists = [loose([cotton_socks, earl_grey]), loose([mint_tea, brittle]), loose([mint_tea])]
  expect kept(99, lists) == [[earl_grey, cotton_socks], [mint_tea, brittle], [mint_tea]]
  expect kept(17, lists) == kept(99, lists)
  expect kept(16.99, lists) == [[earl_grey], [mint_tea, brittle], [mint_tea]]
  expect kept(11.99, lists) == [[earl_grey], [mint_tea], [mint_tea]]
  expect kept(9.99, lists) == [[mint_tea], [mint_tea], [mint_tea]]
  expect kept(8.99, lists) == [[], [mint_tea], [mint_tea]]
}

test "a pinned extra outlasts the others, but no essential" {
  chosen = Item { gift: wool_socks, is_pinned: true }
  lists = [loose([mint_tea, brittle]), loose([mint_tea]), loose([mint_tea]) + [chosen]]
  expect kept(18, lists) == [[mint_tea], [mint_tea], [mint_tea, wool_socks]]
  expect kept(16, lists) == [[mint_tea, brittle], [mint_tea], [mint_tea]]
}

test "a pinned essential is kept, though a cheaper one has to go" {
  lists = [loose([mint_tea]), loose([mint_tea]), [Item { gift: earl_grey, is_pinned: true }]]
  expect kept(9, lists) == [[mint_tea], [], [earl_grey]]
}

test "a missing essential takes an extra's money, but not that of an essential that's listed" {
  lists = [loose([]), loose([earl_grey, brittle]), loose([earl_grey])]
  expect kept(11, lists) == [[mint_tea], [earl_grey], [earl_grey]]
  expect kept(10, lists) == [[], [earl_grey], [earl_grey]]
}
