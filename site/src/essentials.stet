// Giving out the donated essentials, so that as few as possible are left to buy.
import ./bag { Bag, Layout }
import ./board { Board, Thing }
import ./setup { KindId, Setup }
import ./shopping

// One essential that the bag at a position is missing.
data Gap {
  at: Size,
  held: Int,        // How many of the kind the bag has before this one.
  cents: Int?,      // The least that it could be bought for.
  is_chosen: Bool,  // Whether a volunteer has chosen to buy it.
}

// Fills what gaps it can from the spare things that aren't pinned.
pub fn give_essentials(setup: Setup, layout: Layout) -> Layout {
  // A purchase may turn out not to be affordable, so here it doesn't count as being in the bag.
  var board =
    Board(setup, Layout { ..layout, bags: layout.bags.map(bag => Bag { ..bag, to_buy: [] }) })
  var misses = List.filled(layout.bags.size, 0)

  for position, kind in setup.kinds.keys() {
    things = board.things.filter(thing => thing.kind == position)
    for gap in gaps_in(setup, layout, kind).sorted_by(gap => urgency(gap, misses[gap.at])) {
      var tried = Set<Size>()
      if not find_one(edit board, gap.at, things, edit tried) { misses[gap.at] += 1 }
    }
  }

  var given = board.layout()
  for at, bag in layout.bags { given.bags[at].to_buy = bag.to_buy }
  given
}

fn gaps_in(setup: Setup, layout: Layout, kind: KindId) -> List<Gap> {
  gifts = setup.gifts.keys().filter(id => setup.is_of_kind(id, kind))
  var gaps = List<Gap>()
  for at, bag in layout.bags {
    on_hand = bag.items.count(item => setup.is_of_kind(item.gift, kind))
    for_sale = gifts.filter(id => shopping.can_buy(setup, bag.owner, id))
    cents = for_sale.map(id => setup.value_of(id).units).min()
    for held in on_hand..max(on_hand, setup.needed(bag.owner, kind)) {
      gaps.push(Gap { at, held, cents, is_chosen: held < bag.held(setup, kind) })
    }
  }

  gaps
}

// The lowest goes first. Donations go where a shop can't help, and then round all the bags before
// any gets a second. Those whose gap is dearest go next, and then those who have missed out most.
fn urgency(gap: Gap, misses: Int) -> (Int, Int, Int, Int) {
  rank = if gap.cents is none { 0 } else if gap.is_chosen { 2 } else { 1 }
  (rank, gap.held, -(gap.cents else 0), -misses)
}

// Gives a bag one of `things`. If none that suits it is left, it takes one from a bag that can be
// given another instead. This is the augmenting path of a bipartite matching, so a gap stays open
// only if filling it would open an earlier one.
fn find_one(edit board: Board, at: Size, things: [Thing], edit tried: Set<Size>) -> Bool {
  suitable = things.filter(thing => board.hands[at].takes(thing) and not tried.has(thing.at))
  in_pile = suitable.filter(thing => board.pile[thing.at] > 0)
  if in_pile.min_by(thing => (board.hands[at].likes(thing), -thing.cents)) is some(thing) {
    board.deal(thing, at)
    return true
  }

  for thing in suitable { tried.add(thing.at) }
  for thing in suitable {
    for holder in 0..board.hands.size {
      if board.hands[holder].loose.has(thing) and find_one(edit board, holder, things, edit tried) {
        board.pass(thing, holder, at)
        return true
      }
    }
  }

  false
}
