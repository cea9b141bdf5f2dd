// Handing out what's on the table. Whatever layout is asked for, nobody gets something that they've
// declined, and nothing is lost or handed out twice.
import ./bag { Bag, Item, Layout, copies }
import ./setup { GiftId, PersonId, Setup }

pub spec fn has_a_bag_each(setup: Setup, bags: [Bag]) -> Bool {
  bags.map(bag => bag.owner) == setup.people.keys()
}

pub spec fn all_suit(setup: Setup, owner: PersonId, items: [Item]) -> Bool {
  every item in items { setup.suits(owner, item.gift) }
}

pub spec fn in_bags(bags: [Bag], id: GiftId) -> Int { bags.sum(bag => copies(bag.items, id)) }

pub spec fn is_accounted_for(setup: Setup, bags: [Bag], spare: [Item]) -> Bool {
  is_all_there = every id, gift in setup.gifts {
    in_bags(bags, id) + copies(spare, id) == gift.donated + gift.bought
  }

  is_all_there and every item in spare { setup.gifts.has(item.gift) }
}

// Follows `wished` as far as the rules allow, and puts whatever is left on the spare list.
pub fn hand_out(setup: Setup, wished: Layout) -> Layout {
  claim has_a_bag_each(setup, result.bags)
  claim every bag in result.bags {
    all_suit(setup, bag.owner, bag.items) and bag.to_buy.is_empty()
  }

  claim is_accounted_for(setup, result.bags, result.spare)

  var left = stock_of(setup), bags = List<Bag>()
  for owner in setup.people.keys() {
    invariant every id, gift in setup.gifts {
      left.has(id) and in_bags(bags, id) + left[id] == gift.donated + gift.bought
    }

    wish = wished.bag_of(owner)
    items = draw(setup, owner, wish.items, edit left)
    bags.push(Bag { owner, items, is_packed: wish.is_packed and items.size == wish.items.size })
  }

  Layout { bags, spare: spare_list(left, wished.spare) }
}

fn stock_of(setup: Setup) -> Map<GiftId, Size> {
  claim every id: GiftId { result.has(id) == setup.gifts.has(id) }
  claim every id, gift in setup.gifts { result[id] == gift.donated + gift.bought }

  var stock = Map<GiftId, Size>()
  for id, gift in setup.gifts { stock[id] = gift.stock() }
  stock
}

// Takes one person's things from what's left.
fn draw(setup: Setup, owner: PersonId, wished: [Item], edit left: Map<GiftId, Size>) -> List<Item> {
  claim all_suit(setup, owner, result)
  claim every id: GiftId { left.has(id) == (old left).has(id) }
  claim every id, count in old left { left[id] + copies(result, id) == count }

  // A wish is turned down only if the gift is declined or has run out.
  claim every id, count in old left {
    if setup.suits(owner, id) { copies(result, id) == min(count, copies(wished, id)) }
  }

  var drawn = List<Item>()
  for item in wished {
    if setup.suits(owner, item.gift) and (left.get(item.gift) else 0) > 0 {
      left[item.gift] -= 1
      drawn.push(item)
    }
  }

  drawn
}

// As many of each gift stay pinned as were pinned in `wished`.
fn spare_list(left: Map<GiftId, Size>, wished: [Item]) -> List<Item> {
  claim every id, count in left { copies(result, id) == count }
  claim every item in result { left.has(item.gift) }

  var spare = List<Item>()
  for id, count in left {
    invariant every other, total in left {
      copies(spare, other) == if _rest.has(other) { 0 } else { total }
    }

    pinned = wished.count(item => item.gift == id and item.is_pinned)
    spare += lot_of(id, count, pinned)
  }

  spare
}

fn lot_of(id: GiftId, count: Size, pinned: Int) -> List<Item> {
  claim every other: GiftId {
    copies(result, other) == if other == id { count } else { 0 }
  }

  claim every item in result { item.gift == id }

  var lot = List<Item>()
  for n in 0..count { lot.push(Item { gift: id, is_pinned: n < pinned }) }
  lot
}
