import ./filling
import ./helpers { ann, bob, cotton_socks, loose, mint_tea, small_party, socks, tea_party }
import ./shopping_list
import ./sketches { busy_sketch, party_from }

test "a saved plan is read only if it lists as many things as it says were bought" (
  seed: u32,
  pick: u8,
  surplus: u8,
) {
  var plan = filling.fill(party_from(busy_sketch(seed)))
  for row in shopping_list.rows(plan) { plan = plan.with_bought(row.gift) }
  expect json.try_decode<Plan>(json.encode(plan)) == plan

  var saved = plan.stand_in()
  gift = GiftId(pick % plan.setup.gifts.size)
  count = plan.setup.gifts[gift].donated + 1 + surplus
  saved.setup.add_receipt(Receipt { gift, count, paid: 0 })
  expect Plan.from_stand_in(saved) is none
}

test "a saved plan with a purchase that the page couldn't have made is refused" {
  text = json.encode(filling.fill(tea_party()).with_bought(cotton_socks))
  made = `"gift":4,"count":2,"paid":10.00`
  expect text.contains(made) and json.try_decode<Plan>(text) is not none

  damaged = each(
    `"gift":44,"count":2,"paid":10.00`,
    `"gift":4,"count":0,"paid":0.00`,
    `"gift":4,"count":9223372036854775807,"paid":10.00`,
    `"gift":4,"count":2,"paid":-1.00`,
    `"gift":4,"count":2,"paid":92233720368547758.07`,
  )
  expect json.try_decode<Plan>(text.replace(made, damaged)) is none
}

test "an older plan may have bought more, and spent more, than can be typed" {
  spare = List.filled(1200, `{"gift":1}`).join(",")
  text = `{"setup":{"kinds":[[1,{"name":"Tea"}]],`
    + `"gifts":[[1,{"name":"Rare tea","kind":1,"value":9999.99,"bought":1200}]]},`
    + `"layout":{"spare":[`
    + spare
    + `]}}`
  plan = json.decode<Plan>(text)
  expect plan.setup.receipts.values()
    == [Receipt { gift: GiftId(1), count: 1200, paid: 11_999_988, payer: "Committee" }]
  expect plan.spare.size == 1200 and json.try_decode<Plan>(json.encode(plan)) == plan
}

test "a plan that was saved when a word ruled out too much opens with nothing moved" {
  (budget, listed) = each((0, 0), (3, 1))
  var party = Setup { ..small_party(), budget: Money.units(budget * 100) }
  party.people.retain((who, _) => who == ann or who == bob)
  party.people[bob].declines = [:word("ties"), :word("caffeine")]
  party.kinds[socks].per_bag = 0
  party.gifts[mint_tea].name = "Specialty tea"
  party.gifts[mint_tea].donated = 2
  packed = Bag { owner: ann, items: loose([mint_tea, mint_tea]), is_packed: true }
  saved = Saved { setup: party, layout: Layout { bags: [packed, Bag { owner: bob }] } }

  // Bob's essential can now be bought, so it has to be listed if there's the money.
  plan = json.decode<Plan>(json.encode(saved))
  expect plan.bags == [packed, Bag { owner: bob, to_buy: loose(List.filled(listed, mint_tea)) }]
}
