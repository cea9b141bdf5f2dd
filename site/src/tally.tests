import ./bag { Layout }
import ./helpers { bob, brittle, earl_grey, loose, mint_tea, small_party, socks, sweets, tea }
import ./helpers { cotton_socks, wool_socks }

test "lines count the copies, and keep a kind together" {
  var party = small_party()
  party.gifts[earl_grey].kind = sweets
  found = lines(party, loose([brittle, earl_grey, mint_tea, brittle]))
  expect found.map(line => (line.gift, line.count)) == [(mint_tea, 1), (earl_grey, 1), (brittle, 2)]
}

test "the first spare is offered for each gap that nothing pinned to buy fills" {
  var party = Setup { ..small_party(), budget: 99 }
  party.kinds[tea].per_bag = 2
  party.people[bob].declines = [:word("caffeine")]
  for id in party.gifts.keys() { party.gifts[id].donated = 1 }
  to_buy = [mint_tea, cotton_socks].map(gift => Item { gift, is_pinned: true })
  spare: List<Item> = [Item { gift: wool_socks, is_pinned: true }]
  plan = Plan(party, Layout { bags: [Bag { owner: helpers.ann, to_buy }], spare })
  expect plan.bags.map(bag => usable_spares(plan, bag))
    == [[earl_grey], [mint_tea, cotton_socks], [earl_grey, cotton_socks]]
}

test "a missing essential is put down to the budget only if money would help" {
  var party = Setup { ..small_party(), budget: 4 }
  party.people[bob].declines = [:gift(cotton_socks)]
  party.gifts[wool_socks].is_for_sale = false
  plan = Plan(party, Layout {})
  expect missing_from(party, plan.bags[1]) == [
    Missing { kind: tea, count: 1, cause: :over_budget },
    Missing { kind: socks, count: 1, cause: :not_for_sale },
  ]

  // Three teas at $3, and two pairs of socks at $5.
  expect summary(plan)
    == Summary { thinnest: 0, fullest: 3, missing: 5, not_for_sale: 1, budget_needed: 19 }
}
