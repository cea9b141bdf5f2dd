// Working out a plan: the whole of it, or just its shopping list.
import ./bag { Layout, differ_only_in_lists, pinned, pins }
import ./essentials
import ./evening
import ./plan { Plan }
import ./setup { Setup }
import ./stock
import ./top_up

// Fills the bags afresh, except that what's pinned or packed in `earlier` stays where it is, if it
// still can.
pub fn fill(setup: Setup, earlier: Layout = Layout {}) -> Plan {
  claim identical(result.setup, setup)
  claim stock.keeps_settled(setup, earlier, result.bags, result.spare)

  start = stock.hand_out_settled(setup, earlier)

  // A bag that has just lost its tick now gives up the rest of its things too, apart from its pins.
  var asked = stock.hand_out_settled(setup, start)
  for edit bag in asked.bags { bag.to_buy = pinned(earlier.bag_of(bag.owner).to_buy) }

  // The essentials are settled first, so that the rest is shared out around what has to be bought.
  stocked = essentials.give_essentials(setup, asked)
  shared = stock.share_around(setup, start, evening.even_out(setup, stocked.layout()))
  plan = top_up.top_up(Plan(setup, shared))
  proof stock.stays_kept(setup, earlier, start, plan.bags, plan.spare)
  plan
}

// Leaves the things on the table where they are, and works out the shopping list afresh.
pub fn shop_again(setup: Setup, layout: Layout) -> Plan {
  claim identical(result.setup, setup)
  claim if stock.fits(setup, layout) {
    differ_only_in_lists(result.bags, layout.bags)
      and every id, _ in setup.gifts { pins(result.spare, id) == pins(layout.spare, id) }
  }

  kept = layout.with_only_pinned_to_buy()
  proof stock.lists_take_no_stock(setup, kept, layout)
  top_up.top_up(Plan(setup, kept))
}
