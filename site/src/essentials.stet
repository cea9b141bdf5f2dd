// Giving out the donated essentials, so that as few as possible are left to buy.
import ./bag { Bag, Layout }
import ./board { Board, Thing }
import ./setup { KindId, Setup }
import ./shopping

// One essential that the bag at a position is missing.
data Gap {
  at: Size,
  held: Int,        // How many of the kind the bag has before this one.
  cents: Int?,      // The least that it could be bought for.
  is_chosen: Bool,  // Whether a volunteer has chosen to buy it.
}

// Who comes first when there aren't enough donations. Either aim fills the same number of gaps.
type Aim =
  | go_round    // Every bag gets one before any gets a second.
  | save_money  // The dearest gaps are filled, which leaves the cheapest to buy for.

// One way of giving out the donations, and the gaps that it leaves.
data Sharing { board: Board, unfilled: List<Gap> }

// Fills what gaps it can from the spare things that aren't pinned. They go round all the bags,
// unless the money would fill more gaps if they didn't.
pub fn give_essentials(setup: Setup, layout: Layout) -> Layout {
  // A purchase may turn out not to be affordable, so here it doesn't count as being in the bag.
  board = Board(setup, Layout { ..layout, bags: layout.bags.map(bag => Bag { ..bag, to_buy: [] }) })
  gaps = setup.kinds.keys().map(kind => gaps_in(setup, layout, kind))

  var best = share(board, gaps, :go_round)
  short = count_too_dear(setup, best.unfilled)
  if short > 0 {
    thrifty = share(board, gaps, :save_money)
    if count_too_dear(setup, thrifty.unfilled) < short { best = thrifty }
  }

  var given = best.board.layout()
  for at, bag in layout.bags { given.bags[at].to_buy = bag.to_buy }
  given
}

fn share(take board: Board, gaps_by_kind: [List<Gap>], aim: Aim) -> Sharing {
  var unfilled = List<Gap>(), misses = List.filled(board.hands.size, 0)
  for kind, gaps in gaps_by_kind {
    things = board.things.filter(thing => thing.kind == kind)

    // What a failed search couldn't free, no later one can.
    var used_up = Set<Size>()
    for gap in gaps.sorted_by(gap => urgency(gap, aim, misses[gap.at])) {
      var tried = copy used_up
      if not find_one(edit board, gap.at, things, edit tried) {
        used_up = tried
        misses[gap.at] += 1
        unfilled.push(gap)
      }
    }
  }

  Sharing { board, unfilled }
}

// How many of the gaps that a shop could fill are left when the money runs out, cheapest first.
fn count_too_dear(setup: Setup, gaps: [Gap]) -> Int {
  prices = gaps.filter_map(gap => gap.cents).sorted()
  var money = setup.allowance().units
  for bought, cents in prices {
    if cents > money { return prices.size - bought }
    money -= cents
  }

  0
}

fn gaps_in(setup: Setup, layout: Layout, kind: KindId) -> List<Gap> {
  gifts = setup.gifts.keys().filter(id => setup.is_of_kind(id, kind))
  var gaps = List<Gap>()
  for at, bag in layout.bags {
    on_hand = bag.items.count(item => setup.is_of_kind(item.gift, kind))
    for_sale = gifts.filter(id => shopping.can_buy(setup, bag.owner, id))
    cents = for_sale.map(id => setup.value_of(id).units).min()
    for held in on_hand..max(on_hand, setup.needed(bag.owner, kind)) {
      gaps.push(Gap { at, held, cents, is_chosen: held < bag.held(setup, kind) })
    }
  }

  gaps
}

// The lowest goes first. Donations go where a shop can't help, then as the aim says, and then to
// those who have missed out most.
fn urgency(gap: Gap, aim: Aim, misses: Int) -> (Int, Int, Int, Int) {
  rank = if gap.cents is none { 0 } else if gap.is_chosen { 2 } else { 1 }
  cents = gap.cents else 0
  match aim {
    :go_round => (rank, gap.held, -cents, -misses)
    :save_money => (rank, -cents, gap.held, -misses)
  }
}

// Gives a bag one of `things`. If none that suits it is left, it takes one from a bag that can be
// given another instead. This is the augmenting path of a bipartite matching, so a gap stays open
// only if filling it would open an earlier one.
fn find_one(edit board: Board, at: Size, things: [Thing], edit tried: Set<Size>) -> Bool {
  suitable = things.filter(thing => board.hands[at].takes(thing) and not tried.has(thing.at))
  in_pile = suitable.filter(thing => board.pile[thing.at] > 0)
  if in_pile.min_by(thing => (board.hands[at].likes(thing), -thing.cents)) is some(thing) {
    board.deal(thing, at)
    return true
  }

  for thing in suitable { tried.add(thing.at) }
  for thing in suitable {
    for holder in 0..board.hands.size {
      if board.hands[holder].loose.has(thing) and find_one(edit board, holder, things, edit tried) {
        board.pass(thing, holder, at)
        return true
      }
    }
  }

  false
}
