// A volunteer's changes: moving one thing, or swapping two. What's moved is pinned, and the
// shopping list is then worked out again to suit.
import ./bag { Bag, Item, Layout }
import ./filling
import ./plan { Plan }
import ./setup { GiftId, PersonId, Setup }

pub type Place = bag(PersonId) | spare

// One of the things in a place.
pub data Pick { place: Place, gift: GiftId, is_to_buy: Bool = false }

pub type Refusal =
  | declined(who: PersonId, gift: GiftId)
  | not_bought_yet(gift: GiftId)    // Only a thing that's on the table can be spare.
  | essentials_first(gift: GiftId)  // It would become an extra that there's no money for.
  | gone                            // Another tab has changed the plan.

// Why a thing can't go to a place, if that's because of what someone has declined.
pub fn objection(setup: Setup, gift: GiftId, to: Place) -> Refusal? {
  if to is :bag(who) and not setup.suits(who, gift) { Refusal.declined(who, gift) } else { none }
}

pub fn move(plan: Plan, pick: Pick, to: Place) -> Plan {
  if pick.is_to_buy and to == :spare { fail Refusal.not_bought_yet(pick.gift) }
  carry(plan, [(pick, to)])
}

// A purchase that's swapped for a spare thing just comes off the shopping list.
pub fn swap(plan: Plan, first: Pick, second: Pick) -> Plan {
  carry(plan, [(first, second.place), (second, first.place)])
}

fn carry(plan: Plan, trips: [(Pick, Place)]) -> Plan {
  var layout = plan.layout()
  for (pick, to) in trips {
    if objection(plan.setup, pick.gift, to) is some(refusal) { fail refusal }
    take_out(edit layout, pick)
  }

  for (pick, to) in trips { put_in(edit layout, Pick { ..pick, place: to }) }

  for edit bag in layout.bags {
    is_disturbed =
      trips.any(((pick, to)) => not pick.is_to_buy and [pick.place, to].has(:bag(bag.owner)))
    if is_disturbed { bag.is_packed = false }
  }

  after = filling.shop_again(plan.setup, layout)
  for (pick, to) in trips {
    arrived = Pick { ..pick, place: to }
    if pinned_count(after.layout(), arrived) < pinned_count(layout, arrived) {
      fail Refusal.essentials_first(pick.gift)
    }
  }

  after
}

fn pinned_count(layout: Layout, pick: Pick) -> Int {
  items_at(layout, pick).count(item => item == Item { gift: pick.gift, is_pinned: true })
}

// The list that a pick is from.
fn items_at(layout: Layout, pick: Pick) -> List<Item> {
  :bag(who) = pick.place else return layout.spare
  bag = layout.bag_of(who)
  if pick.is_to_buy { bag.to_buy } else { bag.items }
}

fn take_out(edit layout: Layout, pick: Pick) {
  :bag(who) = pick.place else return remove_one(edit layout.spare, pick.gift)
  at = layout.bags.find_where(bag => bag.owner == who) else fail Refusal.gone
  edit items = if pick.is_to_buy { layout.bags[at].to_buy } else { layout.bags[at].items }
  remove_one(edit items, pick.gift)
}

// A pinned copy goes first, so that moving a thing on leaves no pin behind.
fn remove_one(edit items: List<Item>, gift: GiftId) {
  at = items.find(Item { gift, is_pinned: true })
    else items.find(Item { gift })
    else fail Refusal.gone
  _ = items.remove(at)
}

fn put_in(edit layout: Layout, pick: Pick) {
  item = Item { gift: pick.gift, is_pinned: true }
  match pick.place {
    :spare => if not pick.is_to_buy { layout.spare.push(item) }
    :bag(who) => {
      at = layout.bags.find_where(bag => bag.owner == who) else fail Refusal.gone
      layout.bags[at].add(item, is_to_buy: pick.is_to_buy)
    }
  }
}

pub fn count_pins(plan: Plan) -> Int {
  (plan.bags.flat_map(bag => bag.items + bag.to_buy) + plan.spare).count(item => item.is_pinned)
}

// Takes out every pin, and fills the bags afresh, apart from those that are packed.
pub fn unpin_all(plan: Plan) -> Plan {
  packed = plan.bags.filter(bag => bag.is_packed).map(bag => {
    Bag { ..bag, items: bag.items.map(item => Item { gift: item.gift }), to_buy: [] }
  })

  filling.fill(plan.setup, Layout { bags: packed })
}

pub fn set_packed(plan: Plan, who: PersonId, is_packed: Bool) -> Plan {
  claim identical(result.setup, plan.setup) and result.bags.size == plan.bags.size
  claim every at, bag in plan.bags {
    result.bags[at].items == bag.items
      and result.bags[at].is_packed == if bag.owner == who { is_packed } else { bag.is_packed }
  }

  var layout = plan.layout()
  if edit layout.bags.first_where(bag => bag.owner == who) is some(bag) {
    bag.is_packed = is_packed
  }

  Plan(plan.setup, layout)
}

// Whose bags were packed, and now need something taken out or put in.
pub fn to_repack(before: Plan, after: Plan) -> List<PersonId> {
  claim every who: PersonId {
    result.has(who) == any bag in after.bags {
      bag.owner == who and not bag.is_packed and any earlier in before.bags {
        earlier.owner == who and earlier.is_packed and earlier.items != bag.items
      }
    }
  }

  packed = before.bags.filter(bag => bag.is_packed)
  changed = after.bags.filter(bag => {
    not bag.is_packed
      and packed.any(earlier => earlier.owner == bag.owner and earlier.items != bag.items)
  })

  changed.map(bag => bag.owner)
}
