// Sharing out the donations so that the bags are worth about the same. Finding the most even split
// is a hard problem, so this deals the things out and then trades between bags while that helps:
// first for evenness and variety together, and then for evenness alone.
import ./bag { Layout }
import ./board { Board, Hand, Thing, near_enough }
import ./setup { Setup }

// Two things of one kind in a bag count as much against it as a gap of this many cents, and two of
// the very same gift count double. Without that, someone might get nothing but crosswords.
const gap_per_repeat = 50

// Trading for variety stops after this many trades have been weighed, so that a large party stays
// quick.
const max_trades_weighed = 400_000

// Gives out every spare thing that isn't pinned and that someone will take. No bag loses an
// essential, and what's to buy in `layout` is traded like anything else.
pub fn even_out(setup: Setup, layout: Layout) -> Layout {
  var board = Board(setup, layout)
  deal_the_pile(edit board)

  var effort = max_trades_weighed
  while effort > 0 and trade_all_round(edit board, edit effort) {}
  list_the_cheapest(edit board)
  close_gaps(edit board)
  board.layout()
}

// The dearest things go first, which leaves the small ones to make up the differences.
fn deal_the_pile(edit board: Board) {
  for thing in board.things.sorted_by(thing => -thing.cents) {
    takers = board.bag_positions().filter(bag_at => board.hands[bag_at].takes(thing))
    while board.pile[thing.gift_at] > 0 {
      bag_at = takers.min_by(
        bag_at => (board.hands[bag_at].cents, board.hands[bag_at].repeats(thing))
      ) else break
      board.deal(thing, bag_at)
    }
  }
}

// Tries each pair of bags, starting with the fullest and the thinnest. Returns whether any traded.
fn trade_all_round(edit board: Board, edit effort: Int) -> Bool {
  order = board.bag_positions().sorted_by(bag_at => board.hands[bag_at].cents)
  var has_traded = false
  for distance in reverse 1..max(order.size, 1) {
    for low in 0..order.size - distance {
      if effort <= 0 { return has_traded }
      (first, second) = (order[low], order[low + distance])
      trade = best_trade(board.hands[first], board.hands[second], edit effort) else continue
      for thing in trade.given { board.pass(thing, first, second) }
      for thing in trade.taken { board.pass(thing, second, first) }
      has_traded = true
    }
  }

  has_traded
}

// What the first of two bags gives to the second, and takes from it.
data Trade { given: List<Thing>, taken: List<Thing> }

// Each trade lowers the sum of the squares of the bags' values plus the cost of their repeats, so
// trading comes to an end.
fn best_trade(first: Hand, second: Hand, edit effort: Int) -> Trade? {
  gap = first.cents - second.cents
  (offers, returns) = (handfuls(first, second), handfuls(second, first))
  effort -= offers.size * returns.size

  var best: Trade? = none, lowest = gap * gap
  for given in offers {
    for taken in returns {
      new_gap = gap - 2 * (given.cents - taken.cents)
      if new_gap.abs() > gap.abs() { continue }
      repeats = (added_repeats(first, given.things, taken.things) else continue)
        + (added_repeats(second, taken.things, given.things) else continue)
      cost = new_gap * new_gap + repeats * gap_per_repeat * gap_per_repeat
      if cost < lowest {
        (best, lowest) = (Trade { given: given.things, taken: taken.things }, cost)
      }
    }
  }

  best
}

data Handful { things: List<Thing>, cents: Int }

// Each different way to pick up to two things that one bag could give to another.
fn handfuls(giver: Hand, taker: Hand) -> List<Handful> {
  choices = giver.loose_counts().filter(((thing, _)) => taker.takes(thing))
  var found: List<Handful> = [Handful { things: [], cents: 0 }]
  for index, (thing, count) in choices {
    found.push(Handful { things: [thing], cents: thing.cents })
    for (other, _) in choices[..if count > 1 { index + 1 } else { index }] {
      found.push(Handful { things: [other, thing], cents: other.cents + thing.cents })
    }
  }

  found
}

// A bag may have been traded a dearer essential to buy than it needs.
fn list_the_cheapest(edit board: Board) {
  for edit hand in board.hands {
    for thing in hand.loose.filter(thing => thing.is_to_buy) {
      cheaper = board.for_sale.filter(other => {
        other.kind_at == thing.kind_at and other.cents < thing.cents and hand.takes(other)
      })

      hand.add(cheaper.min_by(other => other.cents) else continue)
      hand.remove(thing)
    }
  }
}

// Goes on until no move or swap of one thing on the table would bring closer two bags that aren't
// near enough. Each trade lowers the sum of the squares of the bags' values, so it comes to an end.
fn close_gaps(edit board: Board) {
  by_price = board.things.sorted_by(thing => thing.cents)
  var offers = board.hands.map(hand => singles(hand, by_price))

  // Two bags have no such trade unless one of them is waiting.
  var waiting = board.bag_positions()
  while not waiting.is_empty() {
    (full, thin, trade) = find_closer_trade(board, offers, waiting.remove(0)) else continue
    for thing in trade.given { board.pass(thing, full, thin) }
    for thing in trade.taken { board.pass(thing, thin, full) }
    for bag_at in [full, thin] {
      offers[bag_at] = singles(board.hands[bag_at], by_price)
      if not waiting.has(bag_at) { waiting.push(bag_at) }
    }
  }
}

// Nothing at all, and then each of `things` that a bag could give from the table.
fn singles(hand: Hand, things: [Thing]) -> List<Handful> {
  var found: List<Handful> = [Handful { things: [], cents: 0 }]
  for thing in things {
    if hand.can_give(thing) { found.push(Handful { things: [thing], cents: thing.cents }) }
  }

  found
}

// The fuller bag, the thinner one and their trade, for the furthest bag that has one with this bag.
fn find_closer_trade(board: Board, offers: [List<Handful>], bag_at: Size) -> (Size, Size, Trade)? {
  gaps = board.hands.map(hand => hand.cents - board.hands[bag_at].cents)
  far = board.bag_positions().filter(other => gaps[other].abs() > near_enough)
  for other in far.sorted_by(other => -gaps[other].abs()) {
    (full, thin) = if gaps[other] > 0 { (other, bag_at) } else { (bag_at, other) }
    trade = closest_trade(board.hands[full], board.hands[thin], offers[full], offers[thin])
    if trade is some(found) { return (full, thin, found) }
  }

  none
}

// The trade that leaves the smallest gap, if any narrows it. Variety only breaks a tie. `returns`
// has to be in order of price.
fn closest_trade(full: Hand, thin: Hand, offers: [Handful], returns: [Handful]) -> Trade? {
  gap = full.cents - thin.cents
  var best: Trade? = none, lowest = (gap, 0)
  for given in offers {
    if not given.things.all(thing => thin.takes(thing)) { continue }
    for taken in returns[returns.partition_point(taken => taken.cents <= given.cents - gap)..] {
      if taken.cents >= given.cents { break }
      new_gap = (gap - 2 * (given.cents - taken.cents)).abs()
      if new_gap > lowest.0 or not taken.things.all(thing => full.takes(thing)) { continue }
      repeats = (added_repeats(full, given.things, taken.things) else continue)
        + (added_repeats(thin, taken.things, given.things) else continue)
      if (new_gap, repeats) < lowest {
        (best, lowest) = (Trade { given: given.things, taken: taken.things }, (new_gap, repeats))
      }
    }
  }

  best
}

// How many more pairs of like things a bag would hold, or none if it would lose an essential.
fn added_repeats(hand: Hand, lost: [Thing], gained: [Thing]) -> Int? {
  var repeats = 0
  for index, thing in lost {
    leaving = count_kind(lost, thing) - count_kind(gained, thing)
    if leaving > 0 and leaving > hand.surplus(thing.kind_at) { return none }
    repeats -= hand.repeats(thing) - repeats_among(lost[..=index], thing)
  }

  for index, thing in gained {
    repeats += hand.repeats(thing)
      - repeats_among(lost, thing)
      + repeats_among(gained[..index], thing)
  }

  repeats
}

fn count_kind(things: [Thing], like: Thing) -> Int {
  things.count(thing => thing.kind_at == like.kind_at)
}

fn repeats_among(things: [Thing], like: Thing) -> Int {
  count_kind(things, like) + things.count(thing => thing.gift_at == like.gift_at)
}
