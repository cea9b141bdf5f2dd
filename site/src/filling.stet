// Filling the bags, from start to finish.
import ./bag { Item, Layout }
import ./essentials
import ./evening
import ./plan { Plan }
import ./setup { Setup }
import ./stock
import ./top_up

// Fills the bags afresh, except that what's pinned in `earlier` stays where it is, if it still can.
pub fn fill(setup: Setup, earlier: Layout = Layout {}) -> Plan {
  var kept = copy earlier
  for edit bag in kept.bags { bag.items.retain(item => item.is_pinned) }

  var start = stock.hand_out(setup, kept)
  for edit bag in start.bags { bag.to_buy = pinned(earlier.bag_of(bag.owner).to_buy) }

  // The essentials are settled first, so that the rest is shared out around what has to be bought.
  stocked = Plan(setup, essentials.give_essentials(setup, start))
  top_up.top_up(Plan(setup, evening.even_out(setup, stocked.layout())))
}

fn pinned(items: [Item]) -> List<Item> { items.filter(item => item.is_pinned) }
