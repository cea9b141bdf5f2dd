// How much of a plan a change to what was entered may disturb.
import ./bag { Bag, copies, count_of_kind }
import ./filling { fill, shop_again }
import ./plan { Plan }
import ./setup { Gift, GiftId, PersonId, Setup }
import ./spending
import ./stock

part refilling_proofs

// Each control makes just one change. So if a gift or a kind has come, gone or changed, any new
// decline is only the name of what was removed, and doesn't count as a second change.
type Change =
  // Such as a name, so long as everyone would take and need just what they did.
  | words
  // A kind that has no gifts and isn't essential has come or gone.
  | idle_kinds
  | budget
  // What's for sale, which includes any gift of which there's none on the table.
  | shop
  | other

// The plan after something that was entered has changed. Slips may have been printed by now, so the
// things on the table are moved only if the change could make a difference to them.
pub fn refill(plan: Plan, setup: Setup) -> Plan {
  claim identical(result.setup, setup)
  claim stock.keeps_settled(setup, plan.layout(), result.bags, result.spare)
  claim if needs_no_shop(plan) and differ_only_in_shop(plan.setup, setup) {
    spending.has_same_table(result, plan)
  }

  (change, layout) = (change_between(plan.setup, setup), plan.layout())
  unmoved = match change {
    :words => Plan(setup, layout)
    :idle_kinds if still_suit(plan, setup) => Plan(setup, layout)
    :budget if not plan.is_short_of_money() => shop_again(setup, layout)
    :shop if has_essentials_on_table(plan) and still_suit(plan, setup) => shop_again(setup, layout)
    else => return fill(setup, layout)
  }

  // Only the new list shows whether a new budget is too small.
  if change == :budget and unmoved.is_short_of_money() { return fill(setup, layout) }

  proof accounts_for_every_id(plan)
  proof accounts_for_every_id(unmoved)
  prove stock.fits(setup, layout)
  proof stock.unmoved_is_kept(setup, layout, unmoved.bags, unmoved.spare)
  unmoved
}

// Someone who declined a gift or a kind declines its name once it's removed, and that name may be
// found in their own bag.
fn still_suit(plan: Plan, now: Setup) -> Bool {
  claim if differ_only_in_shop(plan.setup, now) { result }

  proof shop_changes_no_taste(plan, now)
  plan.bags.all(bag => bag.items.all(item => now.suits(bag.owner, item.gift)))
}

fn has_essentials_on_table(plan: Plan) -> Bool {
  claim if needs_no_shop(plan) { result }

  plan.bags.all(bag => {
    on_hand = Bag { ..bag, to_buy: [] }
    plan.setup.kinds.all((id, _) => on_hand.shortfall(plan.setup, id) <= 0)
  })
}

fn change_between(was: Setup, now: Setup) -> Change {
  claim if result != :other {
    now.people.keys() == was.people.keys() and has_same_stock(was, now)
  }

  claim if result is :words | :budget { rules_out_no_more(was, now) }
  claim if differ_only_in_shop(was, now) { result is :words | :shop }

  if now.people.keys() != was.people.keys() { return :other }
  if are_shared_alike(was, now) {
    return if now.budget == was.budget { :words } else { :budget }
  }

  if now.budget != was.budget or not are_stocked_alike(was, now) { return :other }

  has_same_gifts = now.gifts.keys() == was.gifts.keys() and now.gifts == was.gifts
  if not has_same_gifts and now.kinds == was.kinds { return :shop }
  if has_same_gifts and differ_in_idle_kinds(was, now) { return :idle_kinds }
  :other
}

// Whether there are the same gifts and kinds but for their wording, and each person would take and
// need the same of them.
fn are_shared_alike(was: Setup, now: Setup) -> Bool {
  (people, gifts, kinds) = (now.people.keys(), now.gifts.keys(), now.kinds.keys())
  gifts == was.gifts.keys()
    and kinds == was.kinds.keys()
    and gifts.all(id => without_words(now.gifts[id]) == without_words(was.gifts[id]))
    and gifts.all(id => now.bought(id) == was.bought(id))
    and people.all(who => {
      gifts.all(id => now.suits(who, id) == was.suits(who, id))
        and kinds.all(id => now.needed(who, id) == was.needed(who, id))
    })
}

fn without_words(gift: Gift) -> Gift { Gift { ..gift, name: "", contains: [] } }

// Whether the same things are on the table, whether or not more of them could be bought.
fn are_stocked_alike(was: Setup, now: Setup) -> Bool {
  claim result == every id: GiftId {
    if is_on_table(was, id) or is_on_table(now, id) {
      was.gifts.has(id)
        and now.gifts.has(id)
        and now.gifts[id] == Gift { ..was.gifts[id], is_for_sale: now.gifts[id].is_for_sale }
        and now.count_bought(id) == was.count_bought(id)
    }
  }

  (was.gifts.keys() + now.gifts.keys()).all(id => stocked(now, id) == stocked(was, id))
}

// A gift that's on the table, and how many of it there are.
fn stocked(setup: Setup, id: GiftId) -> (Gift, Int)? {
  gift = try setup.gifts.get(id)
  count = setup.stock(id)
  if count == 0 { none } else { (Gift { ..gift, is_for_sale: false }, count) }
}

fn differ_in_idle_kinds(was: Setup, now: Setup) -> Bool {
  now.kinds.size != was.kinds.size
    and now.kinds.filter((_, kind) => kind.per_bag > 0)
      == was.kinds.filter((_, kind) => kind.per_bag > 0)
}
