// Giving out the donated essentials, so that as few as possible are left to buy.
import ./bag { Bag, Layout, pinned }
import ./board { Board, Thing }
import ./plan { Plan }
import ./setup { KindId, Setup }
import ./shopping
import ./tally

// One essential that the bag at a position is missing.
data Gap {
  bag_at: Size,
  held: Int,        // How many of the kind the bag has before this one.
  cents: Int?,      // The least that it could be bought for.
  is_chosen: Bool,  // Whether a volunteer has chosen to buy it.
}

// Who comes first when there aren't enough donations. Either aim fills the same number of gaps.
type Aim =
  | go_round    // Every bag gets one before any gets a second.
  | save_money  // The dearest gaps are filled, which leaves the cheapest to buy for.

// Fills what gaps it can from the spare things that aren't pinned, and shops for the rest. They go
// round all the bags, unless the money would fill more gaps if they didn't.
pub fn give_essentials(setup: Setup, layout: Layout) -> Plan {
  // What's to buy may turn out not to be affordable, so here it doesn't count as being in the bag.
  board = Board(setup, Layout { ..layout, bags: layout.bags.map(bag => Bag { ..bag, to_buy: [] }) })
  fair = shop_for(setup, share(setup, board, layout, :go_round), layout)
  short = tally.summary(fair)
  if short.missing == short.not_for_sale { return fair }

  // A pinned thing to buy that was turned down leaves a gap like any other.
  var granted = copy layout
  for bag_at, bag in fair.bags { granted.bags[bag_at].to_buy = pinned(bag.to_buy) }
  thrifty = shop_for(setup, share(setup, board, granted, :save_money), layout)
  if tally.summary(thrifty).missing < short.missing { thrifty } else { fair }
}

fn shop_for(setup: Setup, take given: Layout, wished: Layout) -> Plan {
  for bag_at, bag in wished.bags { given.bags[bag_at].to_buy = bag.to_buy }
  Plan(setup, given)
}

fn share(setup: Setup, take board: Board, layout: Layout, aim: Aim) -> Layout {
  var misses = List.filled(board.hands.size, 0)
  for kind_at, id in setup.kinds.keys() {
    gaps = gaps_in(setup, layout, id)
    things = board.things.filter(thing => thing.kind_at == kind_at)

    // What a failed search couldn't free, no later one can.
    var used_up = Set<Size>()
    for gap in gaps.sorted_by(gap => urgency(gap, aim, misses[gap.bag_at])) {
      var tried = copy used_up
      if not find_one(edit board, gap.bag_at, things, edit tried) {
        used_up = tried
        misses[gap.bag_at] += 1
      }
    }
  }

  board.layout()
}

fn gaps_in(setup: Setup, layout: Layout, kind: KindId) -> List<Gap> {
  gifts = setup.gifts.keys().filter(id => setup.is_of_kind(id, kind))
  var gaps = List<Gap>()
  for bag_at, bag in layout.bags {
    on_hand = bag.items.count(item => setup.is_of_kind(item.gift, kind))
    for_sale = gifts.filter(id => shopping.can_buy(setup, bag.owner, id))
    cents = for_sale.map(id => setup.value_of(id).units).min()
    chosen = bag.to_buy.count(item => for_sale.has(item.gift))
    for held in on_hand..max(on_hand, setup.needed(bag.owner, kind)) {
      gaps.push(Gap { bag_at, held, cents, is_chosen: held < on_hand + chosen })
    }
  }

  gaps
}

// The lowest goes first. Donations go where a shop can't help, then as the aim says, and then to
// those who have missed out most.
fn urgency(gap: Gap, aim: Aim, misses: Int) -> (Int, Int, Int, Int) {
  rank = if gap.cents is none { 0 } else if gap.is_chosen { 2 } else { 1 }
  cents = gap.cents else 0
  match aim {
    :go_round => (rank, gap.held, -cents, -misses)
    :save_money => (rank, -cents, gap.held, -misses)
  }
}

// Gives a bag one of `things`. If none that suits it is left, it takes one from a bag that can be
// given another instead. This is the augmenting path of a bipartite matching, so a gap stays open
// only if filling it would open an earlier one.
fn find_one(edit board: Board, bag_at: Size, things: [Thing], edit tried: Set<Size>) -> Bool {
  suitable =
    things.filter(thing => board.hands[bag_at].takes(thing) and not tried.has(thing.gift_at))
  in_pile = suitable.filter(thing => board.pile[thing.gift_at] > 0)
  if in_pile.min_by(thing => (board.hands[bag_at].repeats(thing), -thing.cents)) is some(thing) {
    board.deal(thing, bag_at)
    return true
  }

  for thing in suitable { tried.add(thing.gift_at) }
  for thing in suitable {
    for holder in 0..board.hands.size {
      if board.hands[holder].loose.has(thing) and find_one(edit board, holder, things, edit tried) {
        board.pass(thing, holder, bag_at)
        return true
      }
    }
  }

  false
}
