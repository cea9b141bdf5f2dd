// Filling the bags, from start to finish.
import ./bag { Bag, Layout, differ_only_in_purchases, pinned, pins }
import ./essentials
import ./evening
import ./plan { Plan }
import ./setup { Gift, GiftId, PersonId, Setup }
import ./shopping
import ./stock
import ./top_up

// Fills the bags afresh, except that what's pinned or packed in `earlier` stays where it is, if it
// still can.
pub fn fill(setup: Setup, earlier: Layout = Layout {}) -> Plan {
  claim identical(result.setup, setup)

  var kept = copy earlier
  for edit bag in kept.bags { bag.items = bag.settled_items() }

  var start = stock.hand_out(setup, kept)
  for edit bag in start.bags { bag.to_buy = pinned(earlier.bag_of(bag.owner).to_buy) }

  // The essentials are settled first, so that the rest is shared out around what has to be bought.
  stocked = Plan(setup, essentials.give_essentials(setup, start))
  top_up.top_up(Plan(setup, evening.even_out(setup, stocked.layout())))
}

// The plan after something that was entered has changed. Slips may have been printed by now, so the
// things on the table are moved only if the change could make a difference to them.
pub fn refill(plan: Plan, setup: Setup) -> Plan {
  claim identical(result.setup, setup)

  if facts_of(setup) != facts_of(plan.setup) { return fill(setup, plan.layout()) }
  if setup.budget == plan.setup.budget { return Plan(setup, plan.layout()) }

  reshopped = shop_again(setup, plan.layout())
  if is_short_of_money(plan) or is_short_of_money(reshopped) {
    fill(setup, plan.layout())
  } else {
    reshopped
  }
}

// Leaves the things on the table where they are, and works out the shopping list afresh.
pub fn shop_again(setup: Setup, layout: Layout) -> Plan {
  claim identical(result.setup, setup)
  claim if stock.fits(setup, layout) {
    differ_only_in_purchases(result.bags, layout.bags)
      and every id, _ in setup.gifts { pins(result.spare, id) == pins(layout.spare, id) }
  }

  kept = Layout {
    ..layout,
    bags: layout.bags.map(bag => Bag { ..bag, to_buy: pinned(bag.to_buy) }),
  }

  proof stock.purchases_take_no_stock(setup, kept, layout)
  top_up.top_up(Plan(setup, kept))
}

fn is_short_of_money(plan: Plan) -> Bool {
  plan.setup.gifts.any(
    (id, _) => plan.bags.any(bag => shopping.would_fill_gap(plan.setup, bag, id))
  )
}

// All that filling the bags depends on, apart from the budget.
data Facts { gifts: List<(GiftId, Gift)>, people: List<(PersonId, List<Bool>, List<Int>)> }

fn facts_of(setup: Setup) -> Facts {
  (gifts, kinds) = (setup.gifts.keys(), setup.kinds.keys())
  Facts {
    gifts: setup.gifts.map((id, gift) => (id, Gift { ..gift, name: "", contains: [] })),
    people: setup.people.map((who, _) => {
      (who, gifts.map(id => setup.suits(who, id)), kinds.map(id => setup.needed(who, id)))
    }),
  }
}
