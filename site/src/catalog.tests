import ./filling
import ./helpers { brittle, cotton_socks, sweets, tea_party }
import ./refilling
import ./shopping_list

test "a gift that has been bought can't be removed, so its money isn't spent twice" {
  plan = shopping_list.tick_off(filling.fill(tea_party()), cotton_socks)
  var party = copy plan.setup
  expect not remove_gift(edit party, cotton_socks)
  after = refilling.refill(plan, party)
  expect after.setup.spent() == 10 and after.cost() == 4 and after == plan
}

test "a gift that's only on the shopping list can be removed" {
  var party = shopping_list.tick_off(filling.fill(tea_party()), cotton_socks).setup
  expect remove_gift(edit party, brittle)
  expect not party.gifts.has(brittle) and party.spent() == 10
}

test "a new name that still has the declined word adds nothing to what's declined" {
  var party = tea_party()
  party.kinds[sweets].name = "Nuts and seeds"
  rename_kind(edit party, sweets, "Seeds and nuts")
  expect party.people == tea_party().people
}
