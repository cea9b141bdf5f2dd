// Setting "Stop at", and finding the budget for "Raise it to".
import ./filling { shop_again }
import ./plan { Plan }
import ./refilling { refill }
import ./setup { Budget, Setup }
import ./shopping
import ./spending
import ./tally

// Unlike a new budget, this never shares the bags out again, even when money is short.
pub fn set_stop_at(plan: Plan, amount: Budget?) -> Plan {
  claim identical(result.setup, Setup { ..plan.setup, stop_at: amount })
  claim result.setup.cents_spent() == plan.setup.cents_spent()
  claim spending.has_same_table(result, plan)

  if amount == plan.setup.stop_at { return plan }
  shop_again(Setup { ..plan.setup, stop_at: amount }, plan.layout())
}

// A budget that would leave no essential missing for want of money, or none if the one that's found
// is too large to enter. Raising the budget shares the bags out again, which may open dearer gaps
// than there are now, so each figure is tried first. One that falls short gives a higher one.
pub fn budget_to_offer(plan: Plan) -> Budget? {
  claim if result is some(budget) {
    raised = refill(plan, Setup { ..plan.setup, budget })
    every id, _ in raised.setup.gifts { shopping.no_gap_for(raised.setup, raised.bags, id) }
  }

  var setup = copy plan.setup, needed = tally.summary(plan).budget_needed
  loop {
    setup.budget = try Budget.of(needed)
    raised = refill(plan, setup)
    if not raised.is_short_of_money() { return setup.budget }
    needed = tally.summary(raised).budget_needed
  }
}
