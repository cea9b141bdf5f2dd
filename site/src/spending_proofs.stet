// Why recording a purchase, or marking a gift sold out, moves nothing that's on the table.
part of spending

proof fn still_fits(plan: Plan, now: Setup, layout: Layout, id: GiftId) {
  require now.differs_only_in_receipts(plan.setup) and layout.spare == plan.spare
  require arrival.have_only_gained(now, plan.bags, layout.bags, id)
  require every other: GiftId { now.count_bought(other) >= plan.setup.count_bought(other) }
  require stock.in_bags(layout.bags, id) - stock.in_bags(plan.bags, id)
    <= now.count_bought(id) - plan.setup.count_bought(id)
  claim stock.fits(now, layout)
  claim every other: GiftId {
    other == id or stock.in_bags(layout.bags, other) == stock.in_bags(plan.bags, other)
  }

  prove every at, bag in plan.bags { stock.all_suit(now, bag.owner, layout.bags[at].items) } by {
    still_suit(plan.setup, now, bag, layout.bags[at], id)
  }

  prove every at, bag in plan.bags {
    every other: GiftId {
      other == id or copies(layout.bags[at].items, other) == copies(bag.items, other)
    }
  } by {
    gains_no_other(now, bag, layout.bags[at], id, other)
  }
}

proof fn still_suit(was: Setup, now: Setup, before: Bag, after: Bag, id: GiftId) {
  require now.differs_only_in_receipts(was) and arrival.has_only_gained(now, before, after, id)
  require stock.all_suit(was, before.owner, before.items)
  claim stock.all_suit(now, before.owner, after.items)
}

proof fn gains_no_other(now: Setup, before: Bag, after: Bag, id: GiftId, other: GiftId) {
  require arrival.has_only_gained(now, before, after, id)
  claim other == id or copies(after.items, other) == copies(before.items, other)

  prove after.items == before.items + after.items[before.items.size..]
}

proof fn only_gains(plan: Plan, layout: Layout, after: Plan, id: GiftId) {
  require after.setup.differs_only_in_receipts(plan.setup)
  require differ_only_in_lists(after.bags, layout.bags)
  require arrival.have_only_gained(after.setup, plan.bags, layout.bags, id)
  require every other: GiftId {
    stock.in_bags(layout.bags, other) - stock.in_bags(plan.bags, other)
      <= after.setup.count_bought(other) - plan.setup.count_bought(other)
  }

  claim arrival.have_only_gained(after.setup, plan.bags, after.bags, id)
  claim every other, _ in plan.setup.gifts {
    copies(after.spare, other) >= copies(plan.spare, other)
  }

  prove every other: GiftId {
    stock.in_bags(after.bags, other) == stock.in_bags(layout.bags, other)
  }
}

proof fn same_table_fits(plan: Plan, now: Setup, layout: Layout) {
  require differs_only_in_sale(now, plan.setup)
  require differ_only_in_lists(layout.bags, plan.bags) and layout.spare == plan.spare
  claim stock.fits(now, layout)

  prove every id: GiftId {
    stock.in_bags(layout.bags, id) == stock.in_bags(plan.bags, id)
  }

  prove every who: PersonId {
    every id: GiftId {
      if plan.setup.suits(who, id) { now.suits(who, id) returns _ and now.suits(who, id) }
    }
  }
}

proof fn table_is_the_same(plan: Plan, after: Plan) {
  require differs_only_in_sale(after.setup, plan.setup)
  require differ_only_in_lists(after.bags, plan.bags)
  claim every id, _ in plan.setup.gifts { copies(after.spare, id) == copies(plan.spare, id) }
}

spec fn differs_only_in_sale(now: Setup, was: Setup) -> Bool {
  identical(now, Setup { ..was, gifts: now.gifts }) and every id: GiftId {
    now.gifts.has(id) == was.gifts.has(id)
      and (not was.gifts.has(id)
        or now.gifts[id] == Gift { ..was.gifts[id], is_for_sale: now.gifts[id].is_for_sale })
  }
}
