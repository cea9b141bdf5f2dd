import ./helpers { cotton_socks, small_party }
import ./roster
import ./shopping_list
import ./sketches { busy_sketch, party_from }

test "recording a whole row at its listed cost is just like ticking it off" (seed: u32) {
  plan = filling.fill(party_from(busy_sketch(seed)))
  for row in shopping_list.rows(plan) {
    ticked = shopping_list.tick_off(plan, row.gift)
    recorded = record(plan, Receipt { gift: row.gift, count: row.count, paid: row.total }).plan
    expect recorded.setup == ticked.setup and recorded.spare == ticked.spare
    expect recorded.bags.map(bag => copy bag.items) == ticked.bags.map(bag => copy bag.items)
    expect shopping_list.rows(recorded) == shopping_list.rows(ticked)
  }
}

fn essentials_of(plan: Plan) -> List<List<GiftId>> {
  plan.bags.map(bag => bag.reasons(plan.setup).essentials.map(item => item.gift).sorted())
}

test "when the money runs short, the essentials that stay are those that a swap would keep" (
  seed: u32,
  cents: u16,
) {
  party = Setup { ..party_from(busy_sketch(seed)), budget: 600 }
  plan = filling.shop_again(party, filling.fill(party).layout())
  left = Money.units(Int(cents) % (plan.cost().units + 1))
  after = record(plan, Receipt { gift: GiftId(0), count: 1, paid: max(600 - left, 0) }).plan
  expect essentials_of(after) == essentials_of(filling.shop_again(after.setup, after.layout()))
}

test "a notice counts the bags when there are too many to name" {
  var party = Setup { ..small_party(), budget: 999 }
  _ = roster.add_people(edit party, ["Dee", "Eve", "Flo", "Gus"])
  expect sell_out(filling.fill(party), cotton_socks).news()
    == "Added to the list: Wool socks × 7 for 7 bags."
}
