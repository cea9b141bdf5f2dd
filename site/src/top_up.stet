// Choosing extras to buy, which bring the thinner bags up toward the fullest.
import ./bag { Layout, differ_only_in_lists }
import ./board { Board, Hand, Thing, near_enough }
import ./plan { Plan }
import ./setup { Budget, Money }

// If the only thing for sale is a ten-cent mint, a hundred of them won't make a fair bag.
const max_listed_alike = 6

// Each repeat counts against an extra as much as missing the mark by this many cents.
const miss_per_repeat = 50

// Every total of extras up to this many cents is searched for a bag that's left short.
const max_searched = 100_00

// Adds to the shopping list with the money that's left, up to any amount to stop at. That amount
// holds back only extras, since essentials come first, and it never makes the list cost more.
pub fn top_up(plan: Plan) -> Plan {
  claim identical(result.setup, plan.setup) and result.spare == plan.spare
  claim differ_only_in_lists(result.bags, plan.bags)

  unlimited = add_extras(plan, plan.money_left(), none)
  is_any_over = unlimited.bags.any(bag => bag.is_over(plan.setup))
  if is_any_over { top_up_to_stop(plan, unlimited) } else { unlimited }
}

// Keeps to the amount to stop at, and spends no more than `unlimited`, which ignored it. Different
// gifts fit a lower mark, so the first list that's tried may cost more than that one.
fn top_up_to_stop(plan: Plan, unlimited: Plan) -> Plan {
  limited = add_extras(plan, plan.money_left(), plan.setup.stop_at)
  if limited.cost() <= unlimited.cost() { return limited }

  // With the money to reach the amount, either list leaves every bag near enough to it.
  if can_reach_stop(plan) {
    return plan.with_list(cheaper_for_each_bag(limited, unlimited))
  }

  // Without it, no bag is sure to get near, so the list is made again for what `unlimited` spent.
  add_extras(plan, unlimited.cost() - plan.cost(), plan.setup.stop_at)
}

// The two plans have to differ only in their lists. A tie goes to the first.
fn cheaper_for_each_bag(first: Plan, second: Plan) -> Layout {
  var bags = copy first.bags
  for bag_at, bag in second.bags {
    if bag.value(first.setup) < bags[bag_at].value(first.setup) { bags[bag_at] = bag }
  }

  Layout { bags }
}

fn can_reach_stop(plan: Plan) -> Bool {
  amount = plan.setup.stop_at else return false
  plan.bags.sum(bag => max(amount - bag.value(plan.setup), 0)) <= plan.money_left()
}

// No bag is taken past `stop_at`, nor past the fullest, since that would only open a new gap.
fn add_extras(plan: Plan, allowance: Money, stop_at: Budget?) -> Plan {
  claim identical(result.setup, plan.setup) and result.spare == plan.spare
  claim differ_only_in_lists(result.bags, plan.bags)

  var board = Board(plan.setup, plan.layout()), money = allowance.units
  for_sale = board.for_sale.filter(thing => thing.cents > 0)
  fullest = board.hands.map(hand => hand.cents).max() else return plan
  ceiling = if stop_at is some(amount) { min(amount.units, fullest) } else { fullest }
  level = reachable_level(board.hands, money, ceiling)

  for edit hand in board.hands {
    before = hand.cents
    bring_up(edit hand, for_sale, level)
    money -= hand.cents - before
  }

  spend_the_change(edit board, for_sale, money, ceiling)
  plan.with_list(board.layout())
}

// The highest value that the money could bring every bag up to, if gifts came at every price.
fn reachable_level(hands: [Hand], money: Int, ceiling: Int) -> Int {
  var low = 0, high = ceiling
  while low < high {
    level = (low + high + 1) / 2
    if hands.sum(hand => max(level - hand.cents, 0)) <= money {
      low = level
    } else {
      high = level - 1
    }
  }

  low
}

fn choices(hand: Hand, for_sale: [Thing], room: Int) -> List<Thing> {
  for_sale.filter(thing => {
    thing.cents <= room and hand.takes(thing) and hand.listed(thing) < max_listed_alike
  })
}

// Adds extras to one bag, up to `level`. Choosing them one at a time gives the most variety, but
// cheap ones may take the room that a dear one needed. So if a search finds a list that does more
// than `near_enough` better, the bag starts again from that.
fn bring_up(edit hand: Hand, for_sale: [Thing], level: Int) {
  bare = copy hand
  add_best_fits(edit hand, for_sale, level)

  // The search runs even when money is short. Otherwise a blank Stop at could leave a bag thinner
  // than an amount is allowed to, and setting one would make the list cost more.
  room = min(level - bare.cents, max_searched)
  better = list_above(bare, for_sale, hand.cents - bare.cents + near_enough, room) else return

  hand = bare
  for thing in better { hand.add(thing) }
  add_best_fits(edit hand, for_sale, level)
}

// A list that costs more than `floor`, if there's one that fits the room. It's near enough to the
// dearest that does.
fn list_above(hand: Hand, for_sale: [Thing], floor: Int, room: Int) -> List<Thing>? {
  if floor >= room { return none }

  // For variety, each gift is tried once before any is tried again.
  fitting = choices(hand, for_sale, room).sorted_by(thing => hand.repeats(thing))
  var candidates = List<Thing>()
  for count in 1..=max_listed_alike {
    candidates += fitting.filter(thing => {
      count * thing.cents <= room and hand.listed(thing) + count <= max_listed_alike
    })
  }

  // Each total that can be made, and the last thing in the first list that made it.
  var totals: List<Int> = [0], last = List<Thing?>.filled(room + 1, none), best = 0
  for thing in candidates {
    if best > floor and room - best <= near_enough { break }
    for index in 0..totals.size {
      total = totals[index] + thing.cents
      if total > room or last[total] is not none { continue }
      totals.push(total)
      (last[total], best) = (thing, max(best, total))
    }
  }

  if best <= floor { return none }
  var list = List<Thing>()
  while last[best] is some(thing) {
    list.push(thing)
    best -= thing.cents
  }

  list
}

fn add_best_fits(edit hand: Hand, for_sale: [Thing], level: Int) {
  while best_fit(hand, for_sale, level - hand.cents) is some(thing) { hand.add(thing) }
}

// Looks one gift ahead, so that $6 of room gets two at $3 and not one at $4.
fn best_fit(hand: Hand, for_sale: [Thing], room: Int) -> Thing? {
  fitting = choices(hand, for_sale, room)
  fitting.min_by(thing => {
    unfilled = fitting.map(next => (room - thing.cents) % next.cents).min() else 0
    (unfilled + miss_per_repeat * hand.repeats(thing), -thing.cents)
  })
}

// Prices seldom add up to the level exactly. What's left goes to the thinnest bags, a little each.
fn spend_the_change(edit board: Board, for_sale: [Thing], change: Int, ceiling: Int) {
  var money = change, waiting = board.bag_positions()
  while waiting.find_min_by(bag_at => board.hands[bag_at].cents) is some(turn) {
    edit hand = board.hands[waiting[turn]]
    fitting = choices(hand, for_sale, min(money, ceiling - hand.cents))
    if fitting.min_by(thing => thing.cents + miss_per_repeat * hand.repeats(thing)) is some(thing) {
      hand.add(thing)
      money -= thing.cents
    } else {
      _ = waiting.remove(turn)
    }
  }
}
