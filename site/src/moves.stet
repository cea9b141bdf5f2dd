// A volunteer's changes: moving one thing, or swapping two. What's moved is pinned, and the
// shopping list is then worked out again to suit.
import ./bag { Bag, Item, Layout, copies, differ_only_in_lists, pins }
import ./filling
import ./plan { Plan, Saved }
import ./setup { GiftId, PersonId, Setup }
import ./stock

part moves_proofs

pub type Place = bag(PersonId) | spare

// One of the things in a place.
pub data Pick { place: Place, gift: GiftId, is_to_buy: Bool = false }

pub type Refusal =
  | declined(who: PersonId, gift: GiftId)
  | not_bought_yet(gift: GiftId)    // Only a thing that's on the table can be spare.
  | essentials_first(gift: GiftId)  // It would become an extra that there's no money for.
  | gone                            // Another tab has changed the plan.

// Why a thing can't go to a place, if that's because of what someone has declined.
pub fn objection(setup: Setup, gift: GiftId, to: Place) -> Refusal? {
  if to is :bag(who) and not setup.suits(who, gift) { Refusal.declined(who, gift) } else { none }
}

pub fn move(plan: Plan, pick: Pick, to: Place) -> Plan {
  claim if succeeds { has_carried(plan, [(pick, to)], result) }
  claim if is_on_table(plan.layout(), pick) and may_go(plan.setup, pick, to) { succeeds }

  if pick.is_to_buy and to == :spare { fail Refusal.not_bought_yet(pick.gift) }
  carry(plan, [(pick, to)])
}

// A thing to buy that's swapped for a spare thing just comes off the shopping list.
pub fn swap(plan: Plan, first: Pick, second: Pick) -> Plan {
  claim if succeeds {
    has_carried(plan, [(first, second.place), (second, first.place)], result)
  }

  claim if first.place != second.place
      and is_on_table(plan.layout(), first)
      and may_go(plan.setup, first, second.place)
      and is_on_table(plan.layout(), second)
      and may_go(plan.setup, second, first.place) {
    succeeds
  }

  carry(plan, [(first, second.place), (second, first.place)])
}

// A thing, and where it's to go.
type Trip = (Pick, Place)

fn carry(plan: Plan, trips: [Trip]) -> Plan {
  claim if succeeds { has_carried(plan, trips, result) }
  claim if are_possible(plan.setup, plan.layout(), trips) { succeeds }

  var layout = plan.layout()
  take_all_out(plan.setup, edit layout, trips)
  put_all_in(plan.setup, plan.layout(), edit layout, trips)
  proof still_fits(plan, trips, layout)
  after = filling.shop_again(plan.setup, layout)
  proof spare_list_follows(plan, layout, after)

  // Only a thing to buy can be turned down now.
  for (pick, to) in trips {
    arrived = Pick { ..pick, place: to }
    if pick.is_to_buy and pinned_count(after.layout(), arrived) < pinned_count(layout, arrived) {
      fail Refusal.essentials_first(pick.gift)
    }
  }

  after
}

fn take_all_out(setup: Setup, edit layout: Layout, trips: [Trip]) {
  proved require stock.has_a_bag_each(setup, layout.bags)
  claim if succeeds {
    is_under_way(trips, [], old layout, layout) and are_welcome(setup, trips)
  }

  claim if are_possible(setup, old layout, trips) { succeeds }

  for done, (pick, to) in trips {
    invariant is_under_way(trips[..done], [], old layout, layout)
    invariant are_welcome(setup, trips[..done])

    if objection(setup, pick.gift, to) is some(refusal) { fail refusal }
    spec earlier = layout
    take_out(edit layout, pick)
    proof one_more_out(trips[..done], (pick, to), old layout, earlier, layout)
  }
}

fn put_all_in(setup: Setup, start: Layout, edit layout: Layout, trips: [Trip]) {
  proved require stock.has_a_bag_each(setup, start.bags)
    and is_under_way(trips, [], start, layout)
    and are_welcome(setup, trips)
  claim is_under_way(trips, trips, start, layout)

  for done, (pick, to) in trips {
    invariant is_under_way(trips, trips[..done], start, layout)

    spec earlier = layout
    put_in(edit layout, Pick { ..pick, place: to })
    proof one_more_in(trips, trips[..done], (pick, to), start, earlier, layout)
  }
}

fn pinned_count(layout: Layout, pick: Pick) -> Int { pins(items_at(layout, pick), pick.gift) }

// The list that a pick is from.
fn items_at(layout: Layout, pick: Pick) -> List<Item> {
  :bag(who) = pick.place else return layout.spare
  bag = layout.bag_of(who)
  if pick.is_to_buy { bag.to_buy } else { bag.items }
}

fn take_out(edit layout: Layout, pick: Pick) {
  proved require have_own_owners(layout.bags)
  claim if succeeds { is_one_step(pick, -1, old layout, layout) }
  claim if is_on_table(old layout, pick) { succeeds }

  :bag(who) = pick.place else {
    if pick.is_to_buy { fail Refusal.gone }
    return remove_one(edit layout.spare, pick.gift)
  }

  at = layout.bags.find_where(bag => bag.owner == who) else fail Refusal.gone
  if pick.is_to_buy { return remove_one(edit layout.bags[at].to_buy, pick.gift) }
  remove_one(edit layout.bags[at].items, pick.gift)
  layout.bags[at].is_packed = false
}

// A pinned copy goes first, so that moving a thing on leaves no pin behind.
fn remove_one(edit items: List<Item>, gift: GiftId) {
  claim succeeds == (copies(old items, gift) > 0)
  claim if succeeds { differs_by(gift, -1, old items, items) }

  at = items.find(Item { gift, is_pinned: true })
    else items.find(Item { gift })
    else fail Refusal.gone
  _ = items.remove(at)
}

fn put_in(edit layout: Layout, pick: Pick) {
  proved require have_own_owners(layout.bags)
  proved require if pick.place is :bag(who) {
    any bag in layout.bags { bag.owner == who }
  }

  claim is_one_step(pick, 1, old layout, layout)

  item = Item { gift: pick.gift, is_pinned: true }
  match pick.place {
    :spare => if not pick.is_to_buy { layout.spare.push(item) }
    :bag(who) => {
      at = layout.bags.find_where(bag => bag.owner == who) else panic("whoever it suits has a bag")
      layout.bags[at].add(item, is_to_buy: pick.is_to_buy)
      if not pick.is_to_buy { layout.bags[at].is_packed = false }
    }
  }
}

spec fn is_on_table(layout: Layout, pick: Pick) -> Bool {
  not pick.is_to_buy and match pick.place {
    :spare => copies(layout.spare, pick.gift) > 0
    :bag(who) => any bag in layout.bags { bag.owner == who and copies(bag.items, pick.gift) > 0 }
  }
}

spec fn may_go(setup: Setup, pick: Pick, to: Place) -> Bool {
  match to {
    :spare => true
    :bag(who) => setup.suits(who, pick.gift)
  }
}

// Whether the things on the table have made these trips, and nothing else has happened to them.
spec fn has_carried(before: Plan, trips: [Trip], after: Plan) -> Bool {
  identical(after.setup, before.setup)
    and are_bags_after(trips, trips, before.bags, after.bags)
    and holds_after(trips, trips, :spare, before.spare, after.spare)
}

// A bag loses its tick if something on the table leaves it or comes to it, and otherwise keeps both
// its tick and its things.
spec fn are_bags_after(begun: [Trip], ended: [Trip], before: [Bag], after: [Bag]) -> Bool {
  after.size == before.size
    and every at, bag in before { is_bag_after(begun, ended, bag, after[at]) }
}

spec fn is_bag_after(begun: [Trip], ended: [Trip], before: Bag, after: Bag) -> Bool {
  place = Place.bag(before.owner)
  visits = begun.count(trip => not trip.0.is_to_buy and trip.0.place == place)
    + ended.count(trip => not trip.0.is_to_buy and trip.1 == place)
  after.owner == before.owner
    and holds_after(begun, ended, place, before.items, after.items)
    and after.is_packed == (before.is_packed and visits == 0)
    and (visits > 0 or after.items == before.items)
}

// A place holds what it did, less what left and plus what came. What came is pinned, and a pin goes
// only with its thing.
spec fn holds_after(
  begun: [Trip],
  ended: [Trip],
  place: Place,
  before: [Item],
  after: [Item],
) -> Bool {
  every id: GiftId {
    left = begun.count(trip => trip.0 == Pick { place, gift: id })
    came = ended.count(trip => not trip.0.is_to_buy and trip.0.gift == id and trip.1 == place)
    copies(after, id) == copies(before, id) - left + came
      and pins(after, id) == max(pins(before, id) - left, 0) + came
  }
}

pub fn count_pins(plan: Plan) -> Int {
  (plan.bags.flat_map(bag => bag.items + bag.to_buy) + plan.spare).count(item => item.is_pinned)
}

// Takes out every pin, and fills the bags afresh, apart from those that are packed.
pub fn unpin_all(plan: Plan) -> Plan {
  claim identical(result.setup, plan.setup) and result.bags.size == plan.bags.size
  claim every at, bag in plan.bags {
    result.bags[at].is_packed == bag.is_packed
      and (not bag.is_packed or result.bags[at].items == unpinned(bag.items))
  }

  bags = plan.bags.map(bag => Bag {
    owner: bag.owner,
    items: if bag.is_packed { unpinned(bag.items) } else { [] },
    is_packed: bag.is_packed,
  })

  prove every at, bag in plan.bags {
    every id: GiftId { copies(bags[at].items, id) <= copies(bag.items, id) }
  }

  prove every id: GiftId { stock.in_bags(bags, id) <= stock.in_bags(plan.bags, id) }
  layout = Layout { bags }
  prove stock.fits(plan.setup, layout)
  after = filling.fill(plan.setup, layout)
  proof stock.packed_bags_stay(plan.setup, layout, after.bags, after.spare)
  after
}

fn unpinned(items: [Item]) -> List<Item> {
  claim result.size == items.size
    and every at, item in items { result[at] == Item { gift: item.gift } }
  claim every id: GiftId { copies(result, id) == copies(items, id) }

  items.map(item => Item { gift: item.gift })
}

pub fn set_packed(plan: Plan, who: PersonId, is_packed: Bool) -> Plan {
  claim identical(result.setup, plan.setup) and result.bags.size == plan.bags.size
  claim every at, bag in plan.bags {
    result.bags[at].items == bag.items
      and result.bags[at].is_packed == if bag.owner == who { is_packed } else { bag.is_packed }
  }

  var layout = plan.layout()
  if edit layout.bags.first_where(bag => bag.owner == who) is some(bag) {
    bag.is_packed = is_packed
  }

  Plan(plan.setup, layout)
}

// Whose bags were packed, and now need something taken out or put in.
pub fn to_repack(before: Layout, after: Plan) -> List<PersonId> {
  claim every who: PersonId {
    result.has(who) == any bag in after.bags {
      bag.owner == who and not bag.is_packed and any earlier in before.bags {
        earlier.owner == who and earlier.is_packed and earlier.items != bag.items
      }
    }
  }

  packed = before.bags.filter(bag => bag.is_packed)
  changed = after.bags.filter(bag => {
    not bag.is_packed
      and packed.any(earlier => earlier.owner == bag.owner and earlier.items != bag.items)
  })

  changed.map(bag => bag.owner)
}

// Opening a plan leaves each packed bag just as it was saved, or else names it to be repacked.
pub proof fn opening_hides_no_change(saved: Saved) {
  claim if Plan.from_stand_in(saved) returns some(opened)
      and to_repack(saved.layout, opened) returns named {
    every bag in opened.bags {
      was = saved.layout.bag_of(bag.owner)
      if was.is_packed {
        named.has(bag.owner) or (bag.is_packed and bag.items == was.items)
      }
    }
  }
}
