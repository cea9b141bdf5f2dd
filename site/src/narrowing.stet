// The last round of trades, for evenness alone. At most one thing on the table goes each way, which
// leaves few enough trades that none is missed, however large the party.
import ./board { Board, Hand, Thing, near_enough }
import ./trades { Handful, Trade, added_repeats, gap_after }

// Goes on until no move or swap would bring closer two bags that aren't near enough. Each trade
// lowers the sum of the squares of the bags' values, so it comes to an end.
pub fn narrow_gaps(edit board: Board) {
  by_price = board.things.sorted_by(thing => thing.cents)
  var offers = board.hands.map(hand => up_to_one(hand, by_price))

  // Two bags have no such trade unless one of them is waiting.
  var waiting = board.bag_positions()
  while not waiting.is_empty() {
    trade = trade_with_furthest(board, offers, waiting.remove(0)) else continue
    trade.carry_out(edit board)
    for bag_at in [trade.first, trade.second] {
      offers[bag_at] = up_to_one(board.hands[bag_at], by_price)
      if not waiting.has(bag_at) { waiting.push(bag_at) }
    }
  }
}

// Nothing at all, and then each of `things` that a bag could give from the table.
fn up_to_one(hand: Hand, things: [Thing]) -> List<Handful> {
  [Handful([])] + things.filter(thing => hand.can_give(thing)).map(thing => Handful([thing]))
}

// A trade between this bag and the furthest one that it can be brought closer to.
fn trade_with_furthest(board: Board, offers: [List<Handful>], bag_at: Size) -> Trade? {
  leads = board.hands.map(hand => hand.cents - board.hands[bag_at].cents)
  far = board.bag_positions().filter(other => leads[other].abs() > near_enough)
  for other in far.sorted_by(other => -leads[other].abs()) {
    (first, second) = if leads[other] > 0 { (other, bag_at) } else { (bag_at, other) }
    if best_narrowing(board, offers, first, second) is some(trade) { return trade }
  }

  none
}

// The trade that leaves the smallest gap, if any narrows it. Variety only breaks a tie. The first
// bag has to be the fuller, and each bag's offers have to be in order of price.
fn best_narrowing(board: Board, offers: [List<Handful>], first: Size, second: Size) -> Trade? {
  (full, thin, returns) = (board.hands[first], board.hands[second], offers[second])
  lead = full.cents - thin.cents
  var best: Trade? = none, lowest = (lead, 0)
  for given in offers[first] {
    if not given.things.all(thing => thin.takes(thing)) { continue }

    // What comes back has to be worth less than what's given, but by less than the lead.
    for taken in returns[returns.partition_point(taken => taken.cents <= given.cents - lead)..] {
      if taken.cents >= given.cents { break }
      gap = gap_after(lead, given, taken)
      if gap > lowest.0 or not taken.things.all(thing => full.takes(thing)) { continue }
      cost = (gap, added_repeats(full, thin, given, taken) else continue)
      if cost < lowest {
        (best, lowest) = (Trade { first, second, given: given.things, taken: taken.things }, cost)
      }
    }
  }

  best
}
