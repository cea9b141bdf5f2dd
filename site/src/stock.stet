// Handing out what's on the table. Whatever layout is asked for, nobody gets something that they've
// declined, and nothing is lost or handed out twice.
import ./bag { Bag, Item, Layout, copies, differ_only_in_lists, pinned, pins }
import ./setup { GiftId, PersonId, Setup }

part settled

pub spec fn has_a_bag_each(setup: Setup, bags: [Bag]) -> Bool {
  bags.map(bag => bag.owner) == setup.people.keys()
}

pub spec fn all_suit(setup: Setup, owner: PersonId, items: [Item]) -> Bool {
  every item in items { setup.suits(owner, item.gift) }
}

pub spec fn in_bags(bags: [Bag], id: GiftId) -> Int { bags.sum(bag => copies(bag.items, id)) }

pub spec fn is_accounted_for(setup: Setup, bags: [Bag], spare: [Item]) -> Bool {
  is_all_there = every id, gift in setup.gifts {
    in_bags(bags, id) + copies(spare, id) == gift.donated + setup.count_bought(id)
  }

  is_all_there and every item in spare { setup.gifts.has(item.gift) }
}

// Whether there's enough of a gift for all the bags that ask for it, and for the spare list's pins.
pub spec fn is_enough(setup: Setup, wished: Layout, id: GiftId) -> Bool {
  setup.gifts.get(id) is some(gift)
    and in_bags(wished.bags, id) + pins(wished.spare, id) <= gift.donated + setup.count_bought(id)
}

// A wish is turned down only if the gift is declined, or there are too few. A bag keeps its tick
// exactly when it keeps all its things.
pub spec fn follows(setup: Setup, wished: Layout, bag: Bag) -> Bool {
  wish = wished.bag_of(bag.owner)
  can_all_stay = every item in wish.items {
    setup.suits(bag.owner, item.gift) and is_enough(setup, wished, item.gift)
  }

  bag.is_packed == (wish.is_packed and bag.items == wish.items)
    and (not can_all_stay or bag.items == wish.items)
    and every id: GiftId {
      if setup.suits(bag.owner, id) and is_enough(setup, wished, id) {
        pins(bag.items, id) == pins(wish.items, id)
      }
    }
}

pub spec fn grants(setup: Setup, wished: Layout, bags: [Bag], spare: [Item]) -> Bool {
  (every bag in bags { follows(setup, wished, bag) }) and every id: GiftId {
    if is_enough(setup, wished, id) { pins(spare, id) == pins(wished.spare, id) }
  }
}

// Whether a layout's things could be handed out just as they are.
pub spec fn fits(setup: Setup, layout: Layout) -> Bool {
  has_a_bag_each(setup, layout.bags)
    and (every bag in layout.bags { all_suit(setup, bag.owner, bag.items) })
    and every id, _ in setup.gifts { is_enough(setup, layout, id) }
}

// Follows `wished` as far as the rules allow, and puts whatever is left on the spare list.
pub fn hand_out(setup: Setup, wished: Layout) -> Layout {
  claim has_a_bag_each(setup, result.bags)
  claim every bag in result.bags {
    all_suit(setup, bag.owner, bag.items) and bag.to_buy.is_empty()
  }

  claim is_accounted_for(setup, result.bags, result.spare)
  claim grants(setup, wished, result.bags, result.spare)

  var left = stock_of(setup), bags = List<Bag>()
  for owner in setup.people.keys() {
    invariant every bag in bags { follows(setup, wished, bag) }
    invariant every id: GiftId {
      in_bags(bags, id) <= asked_by(bags.map(bag => bag.owner), wished.bags, id)
    }

    invariant every id, gift in setup.gifts {
      left.has(id) and in_bags(bags, id) + left[id] == gift.donated + setup.count_bought(id)
    }

    spec done = bags.map(bag => bag.owner)
    prove not done.has(owner)
    prove every id: GiftId {
      asked_by(done, wished.bags, id) + copies(wished.bag_of(owner).items, id)
        <= asked_by(done + [owner], wished.bags, id)
        <= in_bags(wished.bags, id)
    } by {
      one_more_asks(done, owner, wished, id)
    }

    wish = wished.bag_of(owner)
    items = draw(setup, owner, wish.items, edit left)
    bags.push(Bag { owner, items, is_packed: wish.is_packed and items.size == wish.items.size })
  }

  Layout { bags, spare: spare_list(left, wished.spare) }
}

fn stock_of(setup: Setup) -> Map<GiftId, Size> {
  claim every id: GiftId { result.has(id) == setup.gifts.has(id) }
  claim every id, gift in setup.gifts { result[id] == gift.donated + setup.count_bought(id) }

  var stock = Map<GiftId, Size>()
  for id, _ in setup.gifts { stock[id] = setup.stock(id) }
  stock
}

spec fn are_available(
  setup: Setup,
  owner: PersonId,
  wished: [Item],
  left: Map<GiftId, Size>,
) -> Bool {
  every item in wished {
    setup.suits(owner, item.gift)
      and left.has(item.gift)
      and copies(wished, item.gift) <= left[item.gift]
  }
}

// Takes one person's things from what's left.
fn draw(setup: Setup, owner: PersonId, wished: [Item], edit left: Map<GiftId, Size>) -> List<Item> {
  claim all_suit(setup, owner, result)
  claim every id: GiftId { left.has(id) == (old left).has(id) }
  claim every id, count in old left { left[id] + copies(result, id) == count }

  // A wish is turned down only if the gift is declined or has run out.
  claim every id, count in old left {
    if setup.suits(owner, id) { copies(result, id) == min(count, copies(wished, id)) }
  }

  claim every id: GiftId { copies(result, id) <= copies(wished, id) }
  claim every id, count in old left {
    if setup.suits(owner, id) and copies(wished, id) <= count {
      pins(result, id) == pins(wished, id)
    }
  }

  claim result.size <= wished.size and (result.size < wished.size or result == wished)
  claim if are_available(setup, owner, wished, old left) { result == wished }

  var drawn = List<Item>()
  for at, item in wished {
    invariant every id: GiftId { left.has(id) == (old left).has(id) }
    invariant every id, count in old left { left[id] + copies(drawn, id) == count }
    invariant every id: GiftId { copies(drawn, id) <= copies(wished[..at], id) }
    invariant every id, count in old left {
      if setup.suits(owner, id) { copies(drawn, id) == min(count, copies(wished[..at], id)) }
    }

    invariant every id, count in old left {
      if setup.suits(owner, id) and copies(wished, id) <= count {
        pins(drawn, id) == pins(wished[..at], id)
      }
    }

    invariant if are_available(setup, owner, wished, old left) { drawn == wished[..at] }

    prove copies(wished[..at], item.gift) < copies(wished, item.gift)
    if setup.suits(owner, item.gift) and (left.get(item.gift) else 0) > 0 {
      left[item.gift] -= 1
      drawn.push(item)
    }
  }

  drawn
}

// As many of each gift stay pinned as were pinned in `wished`.
fn spare_list(left: Map<GiftId, Size>, wished: [Item]) -> List<Item> {
  claim every id, count in left { copies(result, id) == count }
  claim every id, count in left { pins(result, id) == min(count, pins(wished, id)) }
  claim every item in result { left.has(item.gift) }

  var spare = List<Item>()
  for id, count in left {
    invariant every other, total in left {
      copies(spare, other) == if _rest.has(other) { 0 } else { total }
    }

    invariant every other, total in left {
      pins(spare, other) == if _rest.has(other) { 0 } else { min(total, pins(wished, other)) }
    }

    pinned = wished.count(item => item.gift == id and item.is_pinned)
    spare += lot_of(id, count, pinned)
  }

  spare
}

fn lot_of(id: GiftId, count: Size, pinned: Int) -> List<Item> {
  claim every other: GiftId {
    copies(result, other) == if other == id { count } else { 0 }
  }

  claim every other: GiftId {
    pins(result, other) == if other == id { min(count, max(pinned, 0)) } else { 0 }
  }

  claim every item in result { item.gift == id }

  var lot = List<Item>()
  for n in 0..count { lot.push(Item { gift: id, is_pinned: n < pinned }) }
  lot
}

// How many of a gift these people ask for.
spec fn asked_by(people: [PersonId], bags: [Bag], id: GiftId) -> Int {
  bags.sum(bag => if people.has(bag.owner) { copies(bag.items, id) } else { 0 })
}

proof fn one_more_asks(people: [PersonId], who: PersonId, wished: Layout, id: GiftId) {
  require not people.has(who)
  claim asked_by(people, wished.bags, id) + copies(wished.bag_of(who).items, id)
    <= asked_by(people + [who], wished.bags, id)
  claim asked_by(people + [who], wished.bags, id) <= in_bags(wished.bags, id)
}

// The claims about pins and ticks look bags up by their owners, and so rely on this.
pub proof fn finds_each_bag(setup: Setup, layout: Layout) {
  require has_a_bag_each(setup, layout.bags)
  claim every bag in layout.bags { layout.bag_of(bag.owner) == bag }
}

pub proof fn lists_take_no_stock(setup: Setup, after: Layout, before: Layout) {
  require differ_only_in_lists(after.bags, before.bags) and after.spare == before.spare
  claim every id: GiftId { in_bags(after.bags, id) == in_bags(before.bags, id) }
  claim if fits(setup, before) { fits(setup, after) }
}
