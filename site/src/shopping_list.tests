import ./bag { Bag, Layout }
import ./filling
import ./helpers {
  bob, brittle, cotton_socks, cy, earl_grey, gifts_by_bag, loose, small_party, tea, tea_party,
}
import ./model
import ./setup { Setup }
import ./sketches { Sketch, party_from }

test "the list says how many to buy, why, and for whom" {
  expect rows(filling.fill(tea_party())) == [
    Row { gift: cotton_socks, count: 2, essential: 2, total: 10, shares: [(bob, 1), (cy, 1)] },
    Row { gift: brittle, count: 2, essential: 0, total: 4, shares: [(bob, 1), (cy, 1)] },
  ]
}

test "ticking off a row, in any order, changes no bag and no other row" (
  sketch: Sketch,
  ticks: List<u8>,
) {
  var plan = filling.fill(party_from(sketch))
  (planned, cost) = (gifts_by_bag(plan), plan.cost())
  for tick in ticks {
    var listed = rows(plan)
    expect listed.sum(row => row.total) == plan.cost()
    if listed.is_empty() { return }

    plan = tick_off(plan, listed.remove(Int(tick) % listed.size).gift)
    expect Set.of(rows(plan).map(row => (row.gift, row.count)))
      == Set.of(listed.map(row => (row.gift, row.count)))
    expect gifts_by_bag(plan) == planned and plan.setup.spent() + plan.cost() == cost
    model.expect_rules_kept(plan)
  }
}

test "a row that's partly essential says so, and comes before one that isn't" {
  var party = Setup { ..small_party(), budget: 99 }
  party.kinds[tea].per_bag = 0
  wishes = loose([earl_grey, cotton_socks, cotton_socks])
  listed = rows(Plan(party, Layout { bags: [Bag { owner: bob, to_buy: wishes }] }))
  expect listed.map(row => (row.gift, row.reason()))
    == [(cotton_socks, "3 essential, 1 to even out"), (earl_grey, "To even out")]
}
