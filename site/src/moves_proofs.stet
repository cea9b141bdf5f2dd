// Why a move or a swap carries just the things that were picked.
part of moves

spec fn have_own_owners(bags: [Bag]) -> Bool {
  every at, bag in bags {
    every other in 0..at { bags[other].owner != bag.owner }
  }
}

spec fn are_welcome(setup: Setup, trips: [Trip]) -> Bool {
  every trip in trips { may_go(setup, trip.0, trip.1) }
}

spec fn are_possible(setup: Setup, layout: Layout, trips: [Trip]) -> Bool {
  are_welcome(setup, trips) and every at, trip in trips {
    is_on_table(layout, trip.0) and every earlier in trips[..at] { earlier.0.place != trip.0.place }
  }
}

spec fn total(layout: Layout, id: GiftId) -> Int {
  stock.in_bags(layout.bags, id) + copies(layout.spare, id)
}

spec fn differs_by(gift: GiftId, change: Int, before: [Item], after: [Item]) -> Bool {
  every id: GiftId {
    own = if id == gift { change } else { 0 }
    copies(after, id) == copies(before, id) + own
      and pins(after, id) == max(pins(before, id) + own, 0)
  }
}

// Whether one thing has left a place or come to it, as `change` is -1 or 1.
spec fn is_one_step(pick: Pick, change: Int, before: Layout, after: Layout) -> Bool {
  is_spare_right = if not pick.is_to_buy and pick.place == :spare {
    differs_by(pick.gift, change, before.spare, after.spare)
  } else {
    after.spare == before.spare
  }

  are_bags_right = after.bags.size == before.bags.size and every at, bag in before.bags {
    now = after.bags[at]
    now.owner == bag.owner
      and if not pick.is_to_buy and pick.place == :bag(bag.owner) {
        differs_by(pick.gift, change, bag.items, now.items) and not now.is_packed
      } else {
        now.items == bag.items and now.is_packed == bag.is_packed
      }
  }

  is_spare_right and are_bags_right and every id: GiftId {
    total(after, id)
      == total(before, id) + if not pick.is_to_buy and id == pick.gift { change } else { 0 }
  }
}

// What has been taken out and not yet put in is in hand.
spec fn is_under_way(begun: [Trip], ended: [Trip], start: Layout, now: Layout) -> Bool {
  are_bags_after(begun, ended, start.bags, now.bags)
    and holds_after(begun, ended, :spare, start.spare, now.spare)
    and every id: GiftId {
      total(now, id)
        == total(start, id)
          - begun.count(trip => not trip.0.is_to_buy and trip.0.gift == id)
          + ended.count(trip => not trip.0.is_to_buy and trip.0.gift == id)
    }
}

proof fn one_more_out(begun: [Trip], trip: Trip, start: Layout, earlier: Layout, now: Layout) {
  require is_under_way(begun, [], start, earlier) and is_one_step(trip.0, -1, earlier, now)
  claim is_under_way(begun + [trip], [], start, now)
}

proof fn one_more_in(
  begun: [Trip],
  ended: [Trip],
  trip: Trip,
  start: Layout,
  earlier: Layout,
  now: Layout,
) {
  require is_under_way(begun, ended, start, earlier)
  require is_one_step(Pick { ..trip.0, place: trip.1 }, 1, earlier, now)
  claim is_under_way(begun, ended + [trip], start, now)
}

proof fn still_fits(plan: Plan, trips: [Trip], layout: Layout) {
  require is_under_way(trips, trips, Layout { bags: plan.bags, spare: plan.spare }, layout)
    and are_welcome(plan.setup, trips)
  claim stock.fits(plan.setup, layout)

  prove every at, bag in plan.bags {
    stock.all_suit(plan.setup, bag.owner, layout.bags[at].items)
  } by {
    still_suit(plan.setup, trips, bag, layout.bags[at])
  }
}

proof fn still_suit(setup: Setup, trips: [Trip], before: Bag, after: Bag) {
  require holds_after(trips, trips, :bag(before.owner), before.items, after.items)
    and are_welcome(setup, trips)
  require stock.all_suit(setup, before.owner, before.items)
  claim stock.all_suit(setup, before.owner, after.items)

  prove every item in after.items { copies(after.items, item.gift) > 0 }
  prove every id: GiftId {
    if copies(before.items, id) > 0 { setup.suits(before.owner, id) }
  }
}

proof fn spare_list_follows(plan: Plan, layout: Layout, after: Plan) {
  require identical(after.setup, plan.setup) and differ_only_in_lists(after.bags, layout.bags)
  require every id: GiftId {
    total(layout, id) == total(Layout { bags: plan.bags, spare: plan.spare }, id)
  }

  require every id, _ in plan.setup.gifts { pins(after.spare, id) == pins(layout.spare, id) }
  claim every id: GiftId {
    copies(after.spare, id) == copies(layout.spare, id)
      and pins(after.spare, id) == pins(layout.spare, id)
  }

  prove every id: GiftId {
    stock.in_bags(after.bags, id) == stock.in_bags(layout.bags, id)
  }

  prove every id: GiftId {
    plan.setup.gifts.has(id)
      or (stock.in_bags(plan.bags, id) == 0
        and copies(plan.spare, id) == 0
        and copies(after.spare, id) == 0)
  }
}
