// What volunteers have pinned or packed. However the rest is shared out, that stays where it is.
part of stock

// How many of a gift are pinned or packed, in the bags or on the spare list.
pub spec fn settled_count(layout: Layout, id: GiftId) -> Int {
  layout.bags.sum(bag => settled_in(bag, id)) + pins(layout.spare, id)
}

fn settled_in(bag: Bag, id: GiftId) -> Int {
  if bag.is_packed { copies(bag.items, id) } else { pins(bag.items, id) }
}

spec fn is_enough_for_settled(setup: Setup, earlier: Layout, id: GiftId) -> Bool {
  setup.gifts.get(id) is some(gift)
    and settled_count(earlier, id) <= gift.donated + setup.count_bought(id)
}

// A pin comes out, or a packed bag is opened, only for a gift that's now declined, or of which
// there are now fewer than were pinned and packed. A bag that's still ticked holds just what it
// did.
pub spec fn keeps_settled(setup: Setup, earlier: Layout, bags: [Bag], spare: [Item]) -> Bool {
  (every bag in bags { keeps_settled_in(setup, earlier, bag) }) and every id: GiftId {
    if is_enough_for_settled(setup, earlier, id) { pins(spare, id) == pins(earlier.spare, id) }
  }
}

spec fn keeps_settled_in(setup: Setup, earlier: Layout, bag: Bag) -> Bool {
  was = earlier.bag_of(bag.owner)
  can_all_stay = every item in was.items {
    setup.suits(bag.owner, item.gift) and is_enough_for_settled(setup, earlier, item.gift)
  }

  (not bag.is_packed or (was.is_packed and bag.items == was.items))
    and (not (was.is_packed and can_all_stay) or bag.is_packed)
    and every id: GiftId {
      if setup.suits(bag.owner, id) and is_enough_for_settled(setup, earlier, id) {
        pins(bag.items, id) == pins(was.items, id)
      }
    }
}

// Hands out only what was pinned or packed.
pub fn hand_out_settled(setup: Setup, earlier: Layout) -> Layout {
  claim fits(setup, result) and keeps_settled(setup, earlier, result.bags, result.spare)

  kept = Layout {
    ..earlier,
    bags: earlier.bags.map(bag => Bag { ..bag, items: bag.settled_items() }),
  }

  proof has_only_settled(earlier, kept)
  hand_out(setup, kept)
}

proof fn has_only_settled(earlier: Layout, kept: Layout) {
  require kept.bags.size == earlier.bags.size
  require every at, bag in earlier.bags {
    kept.bags[at] == Bag { ..bag, items: bag.settled_items() }
  }

  claim every id: GiftId {
    in_bags(kept.bags, id) == earlier.bags.sum(bag => settled_in(bag, id))
  }

  claim every who: PersonId {
    kept.bag_of(who) == Bag { ..earlier.bag_of(who), items: earlier.bag_of(who).settled_items() }
  }
}

// Whether the same bags are packed, with the same things, and the same things are pinned.
pub spec fn stays(setup: Setup, start: Layout, bags: [Bag], spare: [Item]) -> Bool {
  (every id, _ in setup.gifts { pins(spare, id) == pins(start.spare, id) })
    and bags.size == start.bags.size
    and every at, bag in bags { stays_in(start.bags[at], bag) }
}

spec fn stays_in(was: Bag, bag: Bag) -> Bool {
  bag.owner == was.owner
    and bag.is_packed == was.is_packed
    and (not was.is_packed or bag.items == was.items)
    and every id: GiftId { pins(bag.items, id) == pins(was.items, id) }
}

// Follows `wished` with the things that aren't pinned or packed in `start`, and with no others.
pub fn share_around(setup: Setup, start: Layout, wished: Layout) -> Layout {
  proved require fits(setup, start)
  claim fits(setup, result) and stays(setup, start, result.bags, result.spare)

  var left = loose_stock(setup, start), bags = List<Bag>()
  for at, bag in start.bags {
    invariant bags.size == at and every done, shared in bags { stays_in(start.bags[done], shared) }
    invariant every shared in bags { all_suit(setup, shared.owner, shared.items) }
    invariant every id, gift in setup.gifts {
      left.has(id)
        and in_bags(bags, id) + left[id] + settled_count(start, id)
          == gift.donated
            + setup.count_bought(id)
            + start.bags[..at].sum(done => settled_in(done, id))
    }

    bags.push(add_to(setup, bag, wished.bag_of(bag.owner), edit left))
  }

  Layout { bags, spare: start.spare }
}

fn loose_stock(setup: Setup, start: Layout) -> Map<GiftId, Size> {
  proved require fits(setup, start)
  claim every id, gift in setup.gifts {
    result.has(id)
      and result[id] == gift.donated + setup.count_bought(id) - settled_count(start, id)
  }

  var loose = Map<GiftId, Size>()
  for id, _ in setup.gifts {
    loose[id] = setup.stock(id) - start.bags.sum(bag => settled_in(bag, id)) - pins(start.spare, id)
  }

  loose
}

fn add_to(setup: Setup, bag: Bag, wish: Bag, edit left: Map<GiftId, Size>) -> Bag {
  proved require all_suit(setup, bag.owner, bag.items)
  claim stays_in(bag, result) and all_suit(setup, bag.owner, result.items)
  claim every id, had in old left {
    left.has(id) and left[id] + copies(result.items, id) == had + settled_in(bag, id)
  }

  if bag.is_packed { return Bag { ..bag, to_buy: wish.to_buy } }
  drawn = draw(setup, bag.owner, wish.items.filter(item => not item.is_pinned), edit left)
  loose = drawn.map(item => Item { gift: item.gift })
  prove every id: GiftId { copies(loose, id) == copies(drawn, id) }
  prove every id: GiftId { copies(pinned(bag.items), id) == pins(bag.items, id) }
  Bag { ..bag, items: pinned(bag.items) + loose, to_buy: wish.to_buy }
}

pub proof fn stays_kept(setup: Setup, earlier: Layout, start: Layout, bags: [Bag], spare: [Item]) {
  require keeps_settled(setup, earlier, start.bags, start.spare)
    and stays(setup, start, bags, spare)
  claim keeps_settled(setup, earlier, bags, spare)
}

pub proof fn unmoved_is_kept(setup: Setup, earlier: Layout, bags: [Bag], spare: [Item]) {
  require has_a_bag_each(setup, earlier.bags) and differ_only_in_lists(bags, earlier.bags)
  require every id, _ in setup.gifts { pins(spare, id) == pins(earlier.spare, id) }
  claim keeps_settled(setup, earlier, bags, spare)
}

// While nothing more is declined and nothing has run short, no tick is lost at all.
pub proof fn packed_bags_stay(setup: Setup, earlier: Layout, bags: [Bag], spare: [Item]) {
  require fits(setup, earlier)
    and has_a_bag_each(setup, bags)
    and keeps_settled(setup, earlier, bags, spare)
  claim bags.size == earlier.bags.size
  claim every at, bag in earlier.bags {
    bags[at].is_packed == bag.is_packed and (not bag.is_packed or bags[at].items == bag.items)
  }

  prove every id, _ in setup.gifts { is_enough_for_settled(setup, earlier, id) }
}
