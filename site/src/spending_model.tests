// The rules for recording a purchase in the plainest form. This shares no code with them.
import ./bag { Bag, Item }
import ./model
import ./plan { Plan }
import ./setup { GiftId, KindId, Setup }

fn of_kind(party: Setup, items: [Item], kind: KindId) -> List<Item> {
  items.filter(item => party.gifts[item.gift].kind == kind)
}

// How many of a kind the bag lacks on the table.
fn lacking(party: Setup, bag: Bag, kind: KindId) -> Int {
  max(model.needs(party, bag.owner, kind) - of_kind(party, bag.items, kind).size, 0)
}

fn essentials(party: Setup, bag: Bag) -> List<Item> {
  party.kinds.keys().flat_map(kind => {
    cheapest = of_kind(party, bag.to_buy, kind).sorted_by(item => party.gifts[item.gift].value)
    cheapest.first_items(lacking(party, bag, kind)).list()
  })
}

// What's in the first list and not in the second, counting each copy.
fn without(items: [Item], others: [Item]) -> List<Item> {
  var rest = items.list()
  for other in others {
    if rest.find(other) is some(at) { _ = rest.remove(at) }
  }

  rest
}

// Who gets what's bought, from first to last.
type Takers = listing_as_essential | listing_to_even_out | lacking_its_kind

// How many of a gift a bag could take as one of these takers, once those before have had theirs.
fn room(party: Setup, bag: Bag, id: GiftId, takers: Takers) -> Int {
  kind = party.gifts[id].kind
  match takers {
    :listing_as_essential => essentials(party, bag).count(item => item.gift == id)
    :listing_to_even_out => bag.to_buy.count(item => item.gift == id)
    :lacking_its_kind => if model.is_declined(party, bag.owner, id) {
      0
    } else {
      lacking(party, bag, kind) - of_kind(party, bag.to_buy, kind).count(item => item.is_pinned)
    }
  }
}

// The bags once `count` of a gift have been given out, before any thought of the money.
pub fn delivered(plan: Plan, id: GiftId, count: Int) -> List<Bag> {
  (party, kind) = (plan.setup, plan.setup.gifts[id].kind)
  var bags = copy plan.bags, left = count
  for takers in Takers.all {
    var turns = List<(Int, Int)>()
    for at, bag in bags {
      for round in 0..max(room(party, bag, id, takers), 0) { turns.push((round, at)) }
    }

    for (_, at) in turns.sorted().first_items(left) {
      edit bag = bags[at]
      listed = bag.to_buy.filter(item => item.gift == id).first_items(1).list()
      for_gaps = of_kind(party, essentials(party, bag), kind)
      replaced = if takers == :lacking_its_kind and for_gaps.size == lacking(party, bag, kind) {
        for_gaps.filter(item => not item.is_pinned).reversed().first_items(1).list()
      } else {
        listed
      }

      bag.items.push(listed.first() else Item { gift: id })
      bag.to_buy = without(bag.to_buy, replaced)
      bag.is_packed = false
      left -= 1
    }
  }

  bags
}

pub fn sold_out(plan: Plan, id: GiftId) -> List<Bag> {
  var bags = copy plan.bags
  for edit bag in bags { bag.to_buy.retain(item => item.gift != id) }
  bags
}

// The plan has the things of `listed`, and its list too, but for what the money forces.
pub fn expect_list_kept(listed: [Bag], plan: Plan) {
  party = plan.setup
  left = model.cents_left(party, plan.bags)
  only_essentials = listed.map(bag => Bag { ..bag, to_buy: essentials(party, bag) })
  do_essentials_fit = model.cents_left(party, only_essentials) >= 0
  for at, was in listed {
    bag = plan.bags[at]
    expect (bag.items, bag.is_packed) == (was.items, was.is_packed)

    // All that's added is the cheapest way to fill a gap.
    for item in without(bag.to_buy, was.to_buy) {
      gift = party.gifts[item.gift]
      expect not item.is_pinned
      expect of_kind(party, bag.to_buy, gift.kind).size <= lacking(party, bag, gift.kind)
      expect model.is_cheapest(party, bag.owner, gift)
    }

    // Nothing is dropped that could have stayed, and no essential while an extra would do.
    if do_essentials_fit { expect without(essentials(party, was), bag.to_buy) == [] }
    for item in without(was.to_buy, bag.to_buy) {
      expect party.gifts[item.gift].value.units > left or model.wants_money(plan)
    }
  }
}
