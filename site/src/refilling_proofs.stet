// Why a change to what's for sale moves nothing, once the essentials are on the table.
part of refilling

// Whether every bag has its essentials on the table.
spec fn needs_no_shop(plan: Plan) -> Bool {
  every bag in plan.bags {
    every id, _ in plan.setup.kinds {
      count_of_kind(plan.setup, bag.items, id) >= plan.setup.needed(bag.owner, id)
    }
  }
}

// Whether all that's new is which gifts are for sale, and gifts that only a shop has.
spec fn differ_only_in_shop(was: Setup, now: Setup) -> Bool {
  identical(now, Setup { ..was, gifts: now.gifts }) and every id: GiftId {
    if is_on_table(was, id) or is_on_table(now, id) {
      was.gifts.has(id)
        and now.gifts.has(id)
        and now.gifts[id] == Gift { ..was.gifts[id], is_for_sale: now.gifts[id].is_for_sale }
    }
  }
}

spec fn is_on_table(setup: Setup, id: GiftId) -> Bool { count_on_table(setup, id) > 0 }

spec fn count_on_table(setup: Setup, id: GiftId) -> Int {
  if setup.gifts.get(id) is some(gift) { gift.donated + setup.count_bought(id) } else { 0 }
}

spec fn has_same_stock(was: Setup, now: Setup) -> Bool {
  every id: GiftId { count_on_table(now, id) == count_on_table(was, id) }
}

spec fn rules_out_no_more(was: Setup, now: Setup) -> Bool {
  every who: PersonId {
    every id: GiftId {
      if was.suits(who, id) { now.suits(who, id) returns _ and now.suits(who, id) }
    }
  }
}

proof fn accounts_for_every_id(plan: Plan) {
  claim every id: GiftId {
    stock.in_bags(plan.bags, id) + copies(plan.spare, id) == count_on_table(plan.setup, id)
  }
}

proof fn shop_changes_no_taste(plan: Plan, now: Setup) {
  claim if differ_only_in_shop(plan.setup, now) {
    every bag in plan.bags {
      every item in bag.items {
        if now.suits(bag.owner, item.gift) returns does_suit { does_suit }
      }
    }
  }

  accounts_for_every_id(plan)
  prove every bag in plan.bags {
    every item in bag.items { is_on_table(plan.setup, item.gift) }
  }
}
