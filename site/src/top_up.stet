// Choosing extras to buy, which bring the thinner bags up toward the fullest.
import ./bag { differ_only_in_purchases }
import ./board { Board, Hand, Thing }
import ./plan { Plan }
import ./setup { Budget, Money }

// If the only thing for sale is a ten-cent mint, a hundred of them won't make a fair bag.
const max_bought_alike = 6

// Having a like thing already counts against a gift as much as missing the mark by this much.
const repeat_cents = 50

// Adds to the shopping list with the money that's left, up to any amount to stop at. That amount
// holds back only extras, since essentials come first, and it never makes the list cost more.
pub fn top_up(plan: Plan) -> Plan {
  claim identical(result.setup, plan.setup) and result.spare == plan.spare
  claim differ_only_in_purchases(result.bags, plan.bags)

  unlimited = add_extras(plan, plan.money_left(), none)
  if not unlimited.bags.any(bag => bag.is_over(plan.setup)) { return unlimited }

  limited = add_extras(plan, plan.money_left(), plan.setup.stop_at)
  if limited.cost() <= unlimited.cost() { return limited }

  // Other gifts happen to fit the lower mark better, and would spend more.
  add_extras(plan, unlimited.cost() - plan.cost(), plan.setup.stop_at)
}

// No bag is taken past `stop_at`, nor past the fullest, since that would only open a new gap.
fn add_extras(plan: Plan, allowance: Money, stop_at: Budget?) -> Plan {
  claim identical(result.setup, plan.setup) and result.spare == plan.spare
  claim differ_only_in_purchases(result.bags, plan.bags)

  var board = Board(plan.setup, plan.layout()), money = allowance.units
  for_sale = board.for_sale.filter(thing => thing.cents > 0)
  fullest = board.hands.map(hand => hand.cents).max() else return plan
  ceiling = if stop_at is some(amount) { min(amount.units, fullest) } else { fullest }
  level = reachable_level(board.hands, money, ceiling)

  for edit hand in board.hands {
    while best_fit(hand, for_sale, level - hand.cents) is some(thing) {
      hand.add(thing)
      money -= thing.cents
    }
  }

  spend_the_change(edit board, for_sale, money, ceiling)
  plan.with_purchases(board.layout())
}

// The highest value that the money could bring every bag up to, if gifts came at every price.
fn reachable_level(hands: [Hand], money: Int, ceiling: Int) -> Int {
  var low = 0, high = ceiling
  while low < high {
    level = (low + high + 1) / 2
    if hands.sum(hand => max(level - hand.cents, 0)) <= money {
      low = level
    } else {
      high = level - 1
    }
  }

  low
}

fn choices(hand: Hand, for_sale: [Thing], room: Int) -> List<Thing> {
  for_sale.filter(thing => {
    thing.cents <= room and hand.takes(thing) and hand.bought(thing) < max_bought_alike
  })
}

// Looks one gift ahead, so that $6 of room gets two at $3 and not one at $4.
fn best_fit(hand: Hand, for_sale: [Thing], room: Int) -> Thing? {
  fitting = choices(hand, for_sale, room)
  fitting.min_by(thing => {
    unfilled = fitting.map(next => (room - thing.cents) % next.cents).min() else 0
    (unfilled + repeat_cents * hand.likes(thing), -thing.cents)
  })
}

// Prices seldom add up to the level exactly. What's left goes to the thinnest bags, a little each.
fn spend_the_change(edit board: Board, for_sale: [Thing], change: Int, ceiling: Int) {
  var money = change, waiting = board.positions()
  while waiting.find_min_by(at => board.hands[at].cents) is some(turn) {
    edit hand = board.hands[waiting[turn]]
    fitting = choices(hand, for_sale, min(money, ceiling - hand.cents))
    if fitting.min_by(thing => thing.cents + repeat_cents * hand.likes(thing)) is some(thing) {
      hand.add(thing)
      money -= thing.cents
    } else {
      _ = waiting.remove(turn)
    }
  }
}
