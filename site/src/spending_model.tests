// The rules for recording a purchase in the plainest form. This shares no code with them.
import ./bag { Bag, Item }
import ./model
import ./plan { Plan }
import ./setup { GiftId, KindId, Setup }

fn of_kind(party: Setup, items: [Item], kind: KindId) -> List<Item> {
  items.filter(item => party.gifts[item.gift].kind == kind)
}

// How many of a kind the bag lacks on the table.
fn lacking(party: Setup, bag: Bag, kind: KindId) -> Int {
  max(model.needs(party, bag.owner, kind) - of_kind(party, bag.items, kind).size, 0)
}

fn essentials(party: Setup, bag: Bag) -> List<Item> {
  party.kinds.keys().flat_map(kind => {
    cheapest = of_kind(party, bag.to_buy, kind).sorted_by(item => party.gifts[item.gift].value)
    cheapest.first_items(lacking(party, bag, kind)).list()
  })
}

// What's in the first list and not in the second, counting each copy.
fn without(items: [Item], others: [Item]) -> List<Item> {
  var rest = items.list()
  for other in others {
    if rest.find(other) is some(at) { _ = rest.remove(at) }
  }

  rest
}

// How many of a gift a bag could take in one of the ticket's first three steps.
fn room(party: Setup, bag: Bag, id: GiftId, step: Int) -> Int {
  kind = party.gifts[id].kind
  match step {
    1 => essentials(party, bag).count(item => item.gift == id)
    2 => bag.to_buy.count(item => item.gift == id)
    else => if model.is_declined(party, bag.owner, id) {
      0
    } else {
      lacking(party, bag, kind) - of_kind(party, bag.to_buy, kind).count(item => item.is_pinned)
    }
  }
}

// The bags once `count` of a gift have been given out, before any thought of the money.
pub fn delivered(plan: Plan, id: GiftId, count: Int) -> List<Bag> {
  (party, kind) = (plan.setup, plan.setup.gifts[id].kind)
  var bags = copy plan.bags, left = count
  for step in 1..=3 {
    var turns = List<(Int, Int)>()
    for at, bag in bags {
      for round in 0..max(room(party, bag, id, step), 0) { turns.push((round, at)) }
    }

    for (_, at) in turns.sorted().first_items(left) {
      edit bag = bags[at]
      listed = bag.to_buy.filter(item => item.gift == id).first_items(1).list()
      for_gaps = of_kind(party, essentials(party, bag), kind)
      replaced = if step == 3 and for_gaps.size == lacking(party, bag, kind) {
        for_gaps.filter(item => not item.is_pinned).reversed().first_items(1).list()
      } else {
        listed
      }

      bag.items.push(listed.first() else Item { gift: id })
      bag.to_buy = without(bag.to_buy, replaced)
      bag.is_packed = false
      left -= 1
    }
  }

  bags
}

pub fn sold_out(plan: Plan, id: GiftId) -> List<Bag> {
  var bags = copy plan.bags
  for edit bag in bags { bag.to_buy.retain(item => item.gift != id) }
  bags
}

// The plan has the things of `listed`, and its list too, but for what the money forces.
pub fn expect_list_kept(listed: [Bag], plan: Plan) {
  party = plan.setup
  spent = party.receipts.values().sum(receipt => receipt.paid.units)
  money = max(party.budget.units - spent, 0)
  left = money - plan.bags.sum(bag => cents(party, bag.to_buy))
  do_essentials_fit = listed.sum(bag => cents(party, essentials(party, bag))) <= money
  for at, was in listed {
    bag = plan.bags[at]
    expect (bag.items, bag.is_packed) == (was.items, was.is_packed)

    // All that's added is the cheapest way to fill a gap.
    for item in without(bag.to_buy, was.to_buy) {
      gift = party.gifts[item.gift]
      expect not item.is_pinned
      expect of_kind(party, bag.to_buy, gift.kind).size <= lacking(party, bag, gift.kind)
      expect not party.gifts.any((id, other) => {
        other.kind == gift.kind
          and other.is_for_sale
          and other.value < gift.value
          and not model.is_declined(party, bag.owner, id)
      })
    }

    // Nothing is dropped that could have stayed, and no essential while an extra would do.
    if do_essentials_fit { expect without(essentials(party, was), bag.to_buy) == [] }
    for item in without(was.to_buy, bag.to_buy) {
      expect party.gifts[item.gift].value.units > left or model.wants_money(plan)
    }
  }
}

fn cents(party: Setup, items: [Item]) -> Int {
  items.sum(item => party.gifts[item.gift].value.units)
}
