// Where things go when they've been bought.
import ./bag { Bag, Item, copies, pinned, pins }
import ./setup { GiftId, Setup }
import ./stock

// Why a bag would take one, from the best reason to the least.
type Need = listed_essential | listed_extra | other_gap

// Takes `count` of a gift round the bags, one at a time, for each need in turn. Any that are left
// are for the spare list.
pub fn deliver(setup: Setup, start: [Bag], id: GiftId, count: Size) -> List<Bag> {
  require setup.gifts.has(id)
  claim have_only_gained(setup, start, result, id)
  claim stock.in_bags(result, id) <= stock.in_bags(start, id) + count

  var bags = start.list(), left = count
  for need in Need.all {
    invariant is_under_way(setup, start, bags, id, count - left)

    while left > 0 and bags.any(bag => would_take(setup, bag, id, need)) {
      invariant is_under_way(setup, start, bags, id, count - left)

      for at in 0..bags.size {
        invariant is_under_way(setup, start, bags, id, count - left)

        if left > 0 and would_take(setup, bags[at], id, need) {
          bags[at] = with_one_more(setup, bags[at], id)
          left -= 1
        }
      }
    }
  }

  bags
}

fn would_take(setup: Setup, bag: Bag, id: GiftId, need: Need) -> Bool {
  claim if result { setup.suits(bag.owner, id) }

  has_need = match need {
    :listed_essential => copies(bag.reasons(setup).essentials, id) > 0
    :listed_extra => copies(bag.to_buy, id) > 0
    :other_gap =>
      Bag { ..bag, to_buy: pinned(bag.to_buy) }.shortfall(setup, setup.gifts[id].kind) > 0
  }

  has_need and setup.suits(bag.owner, id)
}

// The thing takes the place of what was listed for it, and so keeps any pin that that had.
fn with_one_more(setup: Setup, bag: Bag, id: GiftId) -> Bag {
  claim result.owner == bag.owner and not result.is_packed
  claim result.items.size == bag.items.size + 1 and result.items[bag.items.size].gift == id
  claim result.items == bag.items + [result.items[bag.items.size]]
  claim copies(result.items, id) == copies(bag.items, id) + 1
  claim pins_in(result, id) <= pins_in(bag, id)

  var to_buy = copy bag.to_buy, item = Item { gift: id }
  if to_buy.find_where(listed => listed.gift == id) is some(at) {
    item = to_buy.remove(at)
  } else if listed_for_gap(setup, bag, id) is some(at) {
    _ = to_buy.remove(at)
  }

  Bag { owner: bag.owner, items: bag.items + [item], to_buy, is_packed: false }
}

// Where in a bag's list the thing is that another gift of its kind would replace. A gap that has
// nothing listed is filled first, and then the one that would cost most.
fn listed_for_gap(setup: Setup, bag: Bag, id: GiftId) -> Size? {
  kind = setup.gifts[id].kind
  if bag.shortfall(setup, kind) > 0 { return none }
  essentials = bag.reasons(setup).essentials
  bag.to_buy.find(
    try essentials.last_where(item => not item.is_pinned and setup.is_of_kind(item.gift, kind))
  )
}

pub spec fn have_only_gained(setup: Setup, before: [Bag], after: [Bag], id: GiftId) -> Bool {
  after.size == before.size
    and every at, bag in before { has_only_gained(setup, bag, after[at], id) }
}

// A bag has all that it had, as it had it, and then maybe more of one gift that suits. It loses its
// tick just if it has more.
pub spec fn has_only_gained(setup: Setup, before: Bag, after: Bag, id: GiftId) -> Bool {
  had = before.items.size
  after.owner == before.owner
    and after.items.size >= had
    and after.items[..had] == before.items
    and (every item in after.items[had..] { item.gift == id and setup.suits(after.owner, id) })
    and after.is_packed == (before.is_packed and after.items.size == had)
    and pins(after.items, id) <= pins_in(before, id)
}

spec fn pins_in(bag: Bag, id: GiftId) -> Int { pins(bag.items, id) + pins(bag.to_buy, id) }

spec fn is_under_way(setup: Setup, start: [Bag], bags: [Bag], id: GiftId, given: Int) -> Bool {
  have_only_gained(setup, start, bags, id)
    and (every at, bag in start { pins_in(bags[at], id) <= pins_in(bag, id) })
    and stock.in_bags(bags, id) == stock.in_bags(start, id) + given
}
