import ./filling
import ./model
import ./purchases

test "a saved plan is read only if it lists as many things as it says were bought" (
  seed: u32,
  pick: u8,
  surplus: u8,
) {
  var plan = filling.fill(model.party_from(model.busy_sketch(seed)))
  for row in purchases.list(plan) { plan = plan.with_bought(row.gift) }
  expect json.try_decode<Plan>(json.encode(plan)) == plan

  var saved = plan.stand_in()
  edit gift = saved.setup.gifts[GiftId(pick % plan.setup.gifts.size)]
  gift.bought = gift.stock() + 1 + surplus
  expect Plan.from_stand_in(saved) is none
}
