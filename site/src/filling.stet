// Filling the bags, from start to finish.
import ./bag { Bag, Layout, count_of_kind, differ_only_in_purchases, pinned, pins }
import ./essentials
import ./evening
import ./plan { Plan }
import ./setup { Budget, Gift, GiftId, PersonId, Setup }
import ./shopping
import ./spending
import ./stock
import ./tally
import ./top_up

// Fills the bags afresh, except that what's pinned or packed in `earlier` stays where it is, if it
// still can.
pub fn fill(setup: Setup, earlier: Layout = Layout {}) -> Plan {
  claim identical(result.setup, setup)
  claim stock.keeps_settled(setup, earlier, result.bags, result.spare)

  start = stock.hand_out_settled(setup, earlier)

  // A bag that has just lost its tick now gives up the rest of its things too, apart from its pins.
  var asked = stock.hand_out_settled(setup, start)
  for edit bag in asked.bags { bag.to_buy = pinned(earlier.bag_of(bag.owner).to_buy) }

  // The essentials are settled first, so that the rest is shared out around what has to be bought.
  stocked = essentials.give_essentials(setup, asked)
  shared = stock.share_around(setup, start, evening.even_out(setup, stocked.layout()))
  plan = top_up.top_up(Plan(setup, shared))
  proof stock.stays_kept(setup, earlier, start, plan.bags, plan.spare)
  plan
}

// The plan after something that was entered has changed. Slips may have been printed by now, so the
// things on the table are moved only if the change could make a difference to them.
pub fn refill(plan: Plan, setup: Setup) -> Plan {
  claim identical(result.setup, setup)
  claim stock.keeps_settled(setup, plan.layout(), result.bags, result.spare)
  claim if needs_no_shop(plan) and differ_only_in_shop(plan.setup, setup) {
    spending.has_same_table(result, plan)
  }

  layout = plan.layout()
  if not have_same_facts(plan.setup, setup) { return fill(setup, layout) }
  prove stock.fits(setup, layout)

  is_same_budget = setup.budget == plan.setup.budget
  if not is_same_budget and is_short_of_money(plan) { return fill(setup, layout) }
  unmoved = if is_same_budget { Plan(setup, layout) } else { shop_again(setup, layout) }
  if not is_same_budget and is_short_of_money(unmoved) { return fill(setup, layout) }

  proof stock.unmoved_is_kept(setup, layout, unmoved.bags, unmoved.spare)
  unmoved
}

// Whether every bag has its essentials on the table.
spec fn needs_no_shop(plan: Plan) -> Bool {
  every bag in plan.bags {
    every id, _ in plan.setup.kinds {
      count_of_kind(plan.setup, bag.items, id) >= plan.setup.needed(bag.owner, id)
    }
  }
}

// Whether all that's new is which gifts are for sale, and gifts that only a shop has.
spec fn differ_only_in_shop(was: Setup, now: Setup) -> Bool {
  identical(now, Setup { ..was, gifts: now.gifts }) and every id: GiftId {
    if is_on_table(was, id) or is_on_table(now, id) {
      was.gifts.has(id)
        and now.gifts.has(id)
        and now.gifts[id] == Gift { ..was.gifts[id], is_for_sale: now.gifts[id].is_for_sale }
    }
  }
}

spec fn is_on_table(setup: Setup, id: GiftId) -> Bool {
  setup.gifts.get(id) is some(gift) and gift.donated + setup.count_bought(id) > 0
}

// Leaves the things on the table where they are, and works out the shopping list afresh.
pub fn shop_again(setup: Setup, layout: Layout) -> Plan {
  claim identical(result.setup, setup)
  claim if stock.fits(setup, layout) {
    differ_only_in_purchases(result.bags, layout.bags)
      and every id, _ in setup.gifts { pins(result.spare, id) == pins(layout.spare, id) }
  }

  kept = layout.with_only_pinned_purchases()
  proof stock.purchases_take_no_stock(setup, kept, layout)
  top_up.top_up(Plan(setup, kept))
}

// Unlike a new budget, this never shares the bags out again, even when money is short.
pub fn set_stop_at(plan: Plan, amount: Budget?) -> Plan {
  claim identical(result.setup, Setup { ..plan.setup, stop_at: amount })
  claim result.setup.cents_spent() == plan.setup.cents_spent()
  claim spending.has_same_table(result, plan)

  if amount == plan.setup.stop_at { return plan }
  shop_again(Setup { ..plan.setup, stop_at: amount }, plan.layout())
}

// A budget that would leave no essential missing for want of money, or none if the one that's found
// is too large to enter. Raising the budget shares the bags out again, which may open dearer gaps
// than there are now, so each figure is tried first. One that falls short gives a higher one.
pub fn budget_to_offer(plan: Plan) -> Budget? {
  claim if result is some(budget) {
    raised = refill(plan, Setup { ..plan.setup, budget })
    every id, _ in raised.setup.gifts { shopping.no_gap_for(raised.setup, raised.bags, id) }
  }

  var setup = copy plan.setup, needed = tally.summary(plan).budget_needed
  loop {
    setup.budget = try Budget.of(needed)
    raised = refill(plan, setup)
    if not is_short_of_money(raised) { return setup.budget }
    needed = tally.summary(raised).budget_needed
  }
}

fn is_short_of_money(plan: Plan) -> Bool {
  plan.setup.gifts.any(
    (id, _) => plan.bags.any(bag => shopping.would_fill_gap(plan.setup, bag, id))
  )
}

// Whether two setups agree on all that sharing out the table depends on, apart from the budget.
fn have_same_facts(was: Setup, now: Setup) -> Bool {
  claim if result {
    now.people.keys() == was.people.keys() and every id, gift in now.gifts {
      was.gifts.has(id)
        and was.gifts[id].donated == gift.donated
        and was.count_bought(id) == now.count_bought(id)
    }
  }

  claim if result {
    every who: PersonId {
      every id: GiftId {
        if was.suits(who, id) { now.suits(who, id) returns _ and now.suits(who, id) }
      }
    }
  }

  (people, gifts, kinds) = (now.people.keys(), now.gifts.keys(), now.kinds.keys())
  people == was.people.keys()
    and gifts == was.gifts.keys()
    and kinds == was.kinds.keys()
    and gifts.all(id => without_words(now.gifts[id]) == without_words(was.gifts[id]))
    and gifts.all(id => now.bought(id) == was.bought(id))
    and people.all(who => {
      gifts.all(id => now.suits(who, id) == was.suits(who, id))
        and kinds.all(id => now.needed(who, id) == was.needed(who, id))
    })
}

fn without_words(gift: Gift) -> Gift { Gift { ..gift, name: "", contains: [] } }
