// The lists and figures that the page shows about a plan.
import ./bag { Bag, Item, copies }
import ./plan { Plan }
import ./setup { GiftId, KindId, Money, Setup }
import ./shopping

// All the copies of one gift in one place.
pub data Line { key gift: GiftId, count: Int, is_pinned: Bool }

// Gifts of a kind go together, in the order that the kinds were entered.
pub fn lines(setup: Setup, items: [Item]) -> List<Line> {
  claim every line in result { line.count == copies(items, line.gift) and line.count > 0 }
  claim every id, _ in setup.gifts {
    result.count(line => line.gift == id) == if copies(items, id) > 0 { 1 } else { 0 }
  }

  var found = List<Line>()
  for id, _ in setup.gifts {
    invariant every other, _ in setup.gifts {
      found.count(line => line.gift == other)
        == if not _rest.has(other) and copies(items, other) > 0 { 1 } else { 0 }
    }

    count = copies(items, id)
    is_pinned = items.has(Item { gift: id, is_pinned: true })
    if count > 0 { found.push(Line { gift: id, count, is_pinned }) }
  }

  found.sorted_by(line => setup.kinds.position(setup.gifts[line.gift].kind) else 0)
}

pub type Cause = over_budget | not_for_sale

// An essential that a bag will be without, even after the shopping.
pub data Missing { key kind: KindId, count: Int, cause: Cause }

pub fn missing_from(setup: Setup, bag: Bag) -> List<Missing> {
  claim every gap in result {
    gap.count == bag.shortfall(setup, gap.kind) and gap.count > 0
  }

  claim every kind, _ in setup.kinds {
    bag.shortfall(setup, kind) <= 0 or any gap in result { gap.kind == kind }
  }

  setup.kinds.keys().filter(kind => bag.shortfall(setup, kind) > 0).map(kind => Missing {
    kind,
    count: bag.shortfall(setup, kind),
    cause: if cheapest(setup, bag, kind) is none { :not_for_sale } else { :over_budget },
  })
}

fn cheapest(setup: Setup, bag: Bag, kind: KindId) -> Money? {
  setup.gifts
    .filter_map((id, gift) => if gift.kind == kind and shopping.can_buy(setup, bag.owner, id) {
      some(Money(gift.value))
    } else {
      none
    })
    .min()
}

pub data Summary {
  thinnest: Money,
  fullest: Money,
  missing: Int,          // How many essentials are missing, from all the bags together.
  not_for_sale: Int,     // How many of those no budget would buy.
  budget_needed: Money,  // The budget that would buy the others too.
}

pub fn summary(plan: Plan) -> Summary {
  values = plan.bags.map(bag => bag.value(plan.setup))
  var missing = 0, not_for_sale = 0, budget_needed = plan.setup.spent() + plan.cost()
  for bag in plan.bags {
    for gap in missing_from(plan.setup, bag) {
      missing += gap.count
      match cheapest(plan.setup, bag, gap.kind) {
        some(price) => budget_needed += price * gap.count
        none => not_for_sale += gap.count
      }
    }
  }

  Summary {
    thinnest: values.min() else 0,
    fullest: values.max() else 0,
    missing,
    not_for_sale,
    budget_needed,
  }
}
