// Why ticking a gift off the shopping list keeps a plan's rules.
part of plan

proof fn buying_keeps_the_rules(plan: Plan, now: Setup, bags: [Bag], id: GiftId) {
  spec was = plan.setup
  spec count = plan.bags.sum(bag => copies(bag.to_buy, id))

  require was.gifts.has(id) and was.differs_only_in_receipts(now)
  require every other: GiftId {
    now.count_bought(other) == was.count_bought(other) + if other == id { count } else { 0 }
  }

  require now.cents_spent() == was.cents_spent() + was.gifts[id].value.units * count
  require have_arrived(plan.bags, bags, id)

  claim stock.has_a_bag_each(now, bags)
  claim shopping.can_all_be_bought(now, bags)
  claim suit_their_owners(now, bags)
  claim stock.is_accounted_for(now, bags, plan.spare)
  claim shopping.puts_essentials_first(now, bags)
  claim shopping.cents_of(now, bags) <= now.cents_allowed()
  claim now.cents_spent() + shopping.cents_of(now, bags)
    == was.cents_spent() + shopping.cents_of(was, plan.bags)

  list_gets_cheaper(was, now, plan.bags, bags, id)
  bags_get_fuller(plan.bags, bags, id)
  bags_keep_the_rules(was, now, plan.bags, bags, id)
  prove every bag in bags {
    every item in bag.to_buy { now.gifts.has(item.gift) }
  }

  prove every bag in plan.bags {
    every item in bag.to_buy { was.gifts.has(item.gift) }
  }

  essentials_stay_first(was, now, plan.bags, bags)
}

proof fn essentials_stay_first(was: Setup, now: Setup, before: [Bag], after: [Bag]) {
  require was.differs_only_in_receipts(now)
  require every bag in before {
    every item in bag.to_buy { was.gifts.has(item.gift) }
  }

  require every bag in after {
    every item in bag.to_buy { now.gifts.has(item.gift) }
  }

  require are_no_worse_off(was, now, before, after)
  require shopping.cents_of(now, after) - now.cents_allowed()
    == shopping.cents_of(was, before) - was.cents_allowed()
  require shopping.puts_essentials_first(was, before)
  claim shopping.puts_essentials_first(now, after)
}

spec fn suit_their_owners(setup: Setup, bags: [Bag]) -> Bool {
  every bag in bags { stock.all_suit(setup, bag.owner, bag.items) }
}

spec fn has_arrived(before: Bag, after: Bag, id: GiftId) -> Bool {
  after.owner == before.owner
    and after.items == before.items + before.to_buy.filter(item => item.gift == id)
    and after.to_buy == before.to_buy.filter(item => item.gift != id)
}

spec fn have_arrived(before: [Bag], after: [Bag], id: GiftId) -> Bool {
  after.size == before.size and every at, bag in before { has_arrived(bag, after[at], id) }
}

proof fn list_gets_cheaper(was: Setup, now: Setup, before: [Bag], after: [Bag], id: GiftId) {
  require have_arrived(before, after, id)
  require every other: GiftId { now.value_of(other) == was.value_of(other) }
  claim shopping.cents_of(now, after)
      + was.value_of(id).units * before.sum(bag => copies(bag.to_buy, id))
    == shopping.cents_of(was, before)

  if before.size > 0 {
    list_gets_cheaper(was, now, before[..before.size - 1], after[..before.size - 1], id)
    row_gets_cheaper(was, now, before[before.size - 1].to_buy, id)
  }
}

proof fn row_gets_cheaper(was: Setup, now: Setup, items: [Item], id: GiftId) {
  require every other: GiftId { now.value_of(other) == was.value_of(other) }
  claim items.filter(item => item.gift != id).sum(item => now.value_of(item.gift).units)
      + was.value_of(id).units * copies(items, id)
    == items.sum(item => was.value_of(item.gift).units)
}

proof fn bags_get_fuller(before: [Bag], after: [Bag], id: GiftId) {
  require have_arrived(before, after, id)
  claim every other: GiftId {
    stock.in_bags(after, other)
      == stock.in_bags(before, other)
        + if other == id { before.sum(bag => copies(bag.to_buy, id)) } else { 0 }
  }
}

proof fn splits_the_count(was: Setup, now: Setup, items: [Item], id: GiftId, kind: KindId) {
  require every other: GiftId { now.is_of_kind(other, kind) == was.is_of_kind(other, kind) }
  claim items.filter(item => item.gift == id).count(item => now.is_of_kind(item.gift, kind))
      + items.filter(item => item.gift != id).count(item => now.is_of_kind(item.gift, kind))
    == items.count(item => was.is_of_kind(item.gift, kind))
  claim items.count(item => now.is_of_kind(item.gift, kind))
    == items.count(item => was.is_of_kind(item.gift, kind))
}

proof fn lacks_the_same(was: Setup, now: Setup, before: Bag, after: Bag, id: GiftId, kind: KindId) {
  require was.differs_only_in_receipts(now) and has_arrived(before, after, id)
  claim if after.shortfall(now, kind) returns count {
    before.shortfall(was, kind) returns _ and before.shortfall(was, kind) == count
  }

  claim if before.shortfall(was, kind) returns _ { after.shortfall(now, kind) returns _ }

  splits_the_count(was, now, before.to_buy, id, kind)
  splits_the_count(was, now, before.items, id, kind)
}

proof fn opens_no_gap(was: Setup, now: Setup, before: Bag, after: Bag, id: GiftId, other: GiftId) {
  require was.differs_only_in_receipts(now) and has_arrived(before, after, id)
  require shopping.would_fill_gap(now, after, other)
  claim shopping.would_fill_gap(was, before, other) returns _
    and shopping.would_fill_gap(was, before, other)

  lacks_the_same(was, now, before, after, id, now.gifts[other].kind)
  setup.buying_changes_no_taste(was, now, before.owner, other)
}

proof fn makes_no_extra(was: Setup, now: Setup, before: Bag, after: Bag, id: GiftId) {
  require was.differs_only_in_receipts(now) and has_arrived(before, after, id)
  require every item in before.to_buy { was.gifts.has(item.gift) }
  require shopping.has_no_extras(was, before)
  claim shopping.has_no_extras(now, after)

  prove every item in after.to_buy { after.shortfall(now, now.gifts[item.gift].kind) >= 0 } by {
    lacks_the_same(was, now, before, after, id, now.gifts[item.gift].kind)
  }
}

spec fn are_no_worse_off(was: Setup, now: Setup, before: [Bag], after: [Bag]) -> Bool {
  (not shopping.buys_only_essentials(was, before) or shopping.buys_only_essentials(now, after))
    and every id: GiftId {
      not shopping.no_gap_for(was, before, id) or shopping.no_gap_for(now, after, id)
    }
}

proof fn bags_keep_the_rules(was: Setup, now: Setup, before: [Bag], after: [Bag], id: GiftId) {
  require was.differs_only_in_receipts(now) and have_arrived(before, after, id)
  require shopping.can_all_be_bought(was, before)
  require suit_their_owners(was, before)
  claim shopping.can_all_be_bought(now, after)
  claim suit_their_owners(now, after)
  claim are_no_worse_off(was, now, before, after)

  prove every who: PersonId {
    every other: GiftId {
      if was.suits(who, other) { now.suits(who, other) returns _ and now.suits(who, other) }
    }
  } by {
    setup.buying_changes_no_taste(was, now, who, other)
  }

  prove every at, bag in before {
    every other: GiftId {
      if shopping.would_fill_gap(now, after[at], other) {
        shopping.would_fill_gap(was, bag, other) returns _
          and shopping.would_fill_gap(was, bag, other)
      }
    }
  } by {
    opens_no_gap(was, now, bag, after[at], id, other)
  }

  prove every at, bag in before {
    if shopping.has_no_extras(was, bag) { shopping.has_no_extras(now, after[at]) }
  } by {
    makes_no_extra(was, now, bag, after[at], id)
  }
}
