// The lists and figures that the page shows about a plan.
import ./bag { Bag, Item, copies, count_of_kind, pinned }
import ./plan { Plan }
import ./setup { GiftId, KindId, Money, Setup }
import ./shopping

// All the copies of one gift in one place.
pub data Line { key gift: GiftId, count: Int, is_pinned: Bool }

// Gifts of a kind go together, in the order that the kinds were entered.
pub fn lines(setup: Setup, items: [Item]) -> List<Line> {
  claim every line in result { line.count == copies(items, line.gift) and line.count > 0 }
  claim every id, _ in setup.gifts {
    result.count(line => line.gift == id) == if copies(items, id) > 0 { 1 } else { 0 }
  }

  var found = List<Line>()
  for id, _ in setup.gifts {
    invariant every other, _ in setup.gifts {
      found.count(line => line.gift == other)
        == if not _rest.has(other) and copies(items, other) > 0 { 1 } else { 0 }
    }

    count = copies(items, id)
    is_pinned = items.has(Item { gift: id, is_pinned: true })
    if count > 0 { found.push(Line { gift: id, count, is_pinned }) }
  }

  found.sorted_by(line => setup.kinds.position(setup.gifts[line.gift].kind) else 0)
}

pub type Cause = over_budget | not_for_sale

// An essential that a bag will be without, even after the shopping.
pub data Missing { key kind: KindId, count: Int, cause: Cause }

pub fn missing_from(setup: Setup, bag: Bag) -> List<Missing> {
  claim every gap in result {
    gap.count == bag.shortfall(setup, gap.kind) and gap.count > 0
  }

  claim every kind, _ in setup.kinds {
    bag.shortfall(setup, kind) <= 0 or any gap in result { gap.kind == kind }
  }

  setup.kinds.keys().filter(kind => bag.shortfall(setup, kind) > 0).map(kind => Missing {
    kind,
    count: bag.shortfall(setup, kind),
    cause: if cheapest(setup, bag, kind) is none { :not_for_sale } else { :over_budget },
  })
}

fn cheapest(setup: Setup, bag: Bag, kind: KindId) -> Money? {
  setup.gifts
    .filter_map((id, gift) => if gift.kind == kind and shopping.can_buy(setup, bag.owner, id) {
      some(Money(gift.value))
    } else {
      none
    })
    .min()
}

// For each essential that a bag lacks, the first spare that would do. A thing to buy counts as
// filling the gap only if a volunteer chose it.
pub fn usable_spares(plan: Plan, bag: Bag) -> List<GiftId> {
  claim every id in result { could_use(plan, bag, id) }
  claim every id, gift in plan.setup.gifts {
    if could_use(plan, bag, id) returns true {
      any offered in result { plan.setup.gifts[offered].kind == gift.kind }
    }
  }

  loose = plan.setup.gifts.keys().filter(id => plan.spare.has(Item { gift: id }))
  certain = Bag { ..bag, to_buy: pinned(bag.to_buy) }
  var found = List<GiftId>()
  for kind, _ in plan.setup.kinds {
    invariant every id in found { could_use(plan, bag, id) }
    invariant every id, gift in plan.setup.gifts {
      if not _rest.has(gift.kind) and could_use(plan, bag, id) returns true {
        any offered in found { plan.setup.gifts[offered].kind == gift.kind }
      }
    }

    of_kind = loose.filter(id => plan.setup.is_of_kind(id, kind))
    if of_kind.is_empty() or certain.shortfall(plan.setup, kind) <= 0 { continue }
    if of_kind.first_where(id => plan.setup.suits(bag.owner, id)) is some(id) { found.push(id) }
  }

  found
}

spec fn could_use(plan: Plan, bag: Bag, id: GiftId) -> Bool {
  kind = plan.setup.gifts.get(id)?.kind else return false
  held = count_of_kind(plan.setup, bag.items + bag.to_buy.filter(item => item.is_pinned), kind)
  (any item in plan.spare { item.gift == id and not item.is_pinned })
    and held < plan.setup.needed(bag.owner, kind)
    and plan.setup.suits(bag.owner, id)
}

pub data Summary {
  thinnest: Money,
  fullest: Money,
  missing: Int,          // How many essentials are missing, from all the bags together.
  not_for_sale: Int,     // How many of those no budget would buy.
  budget_needed: Money,  // The budget that would buy the others too, if nothing were moved.
}

pub fn summary(plan: Plan) -> Summary {
  values = plan.bags.map(bag => bag.value(plan.setup))
  var missing = 0, not_for_sale = 0, budget_needed = plan.setup.spent() + plan.cost()
  for bag in plan.bags {
    for gap in missing_from(plan.setup, bag) {
      missing += gap.count
      match cheapest(plan.setup, bag, gap.kind) {
        some(price) => budget_needed += price * gap.count
        none => not_for_sale += gap.count
      }
    }
  }

  Summary {
    thinnest: values.min() else 0,
    fullest: values.max() else 0,
    missing,
    not_for_sale,
    budget_needed,
  }
}
