// The first round of trades, for evenness and variety together. Up to two things go each way, and
// so many trades are possible that a large party doesn't get through them all.
import ./board { Board, Hand }
import ./trades { Handful, Trade, added_repeats, gap_after }

// Two things of one kind in a bag count as much against it as a gap of this many cents, and two of
// the very same gift count double. Without that, someone might get nothing but crosswords.
const gap_per_repeat = 50

// The round stops after this many trades have been weighed, so that a large party stays quick.
const max_trades_weighed = 400_000

// Each trade lowers the sum of the squares of the bags' values plus the cost of their repeats, so
// this comes to an end.
pub fn mix(edit board: Board) {
  var effort = max_trades_weighed
  while effort > 0 and mix_each_pair(edit board, edit effort) {}
}

// Tries each pair of bags, starting with the fullest and the thinnest. Returns whether any traded.
fn mix_each_pair(edit board: Board, edit effort: Int) -> Bool {
  order = board.bag_positions().sorted_by(bag_at => board.hands[bag_at].cents)
  var has_traded = false
  for distance in reverse 1..max(order.size, 1) {
    for low in 0..order.size - distance {
      if effort <= 0 { return has_traded }
      trade = best_mix(board, order[low], order[low + distance], edit effort) else continue
      trade.carry_out(edit board)
      has_traded = true
    }
  }

  has_traded
}

// The trade that does most for two bags' gap and repeats together, without widening the gap.
fn best_mix(board: Board, first: Size, second: Size, edit effort: Int) -> Trade? {
  (giver, taker) = (board.hands[first], board.hands[second])
  lead = giver.cents - taker.cents
  old_gap = lead.abs()
  (offers, returns) = (up_to_two(giver, taker), up_to_two(taker, giver))
  effort -= offers.size * returns.size

  var best: Trade? = none, lowest = old_gap * old_gap
  for given in offers {
    for taken in returns {
      gap = gap_after(lead, given, taken)
      if gap > old_gap { continue }
      repeats = added_repeats(giver, taker, given, taken) else continue
      cost = gap * gap + repeats * gap_per_repeat * gap_per_repeat
      if cost < lowest {
        (best, lowest) = (Trade { first, second, given: given.things, taken: taken.things }, cost)
      }
    }
  }

  best
}

// Each different way to pick up to two things that one bag could give to another.
fn up_to_two(giver: Hand, taker: Hand) -> List<Handful> {
  choices = giver.loose_counts().filter(((thing, _)) => taker.takes(thing))
  var found: List<Handful> = [Handful([])]
  for index, (thing, count) in choices {
    found.push(Handful([thing]))
    for (other, _) in choices[..if count > 1 { index + 1 } else { index }] {
      found.push(Handful([other, thing]))
    }
  }

  found
}
