// How much of a plan a change to what was entered may disturb.
import ./bag { Bag, copies, count_of_kind }
import ./filling { fill, shop_again }
import ./plan { Plan }
import ./setup { Gift, GiftId, PersonId, Setup }
import ./spending
import ./stock

part refilling_proofs

// The plan after something that was entered has changed. Slips may have been printed by now, so the
// things on the table are moved only if the change could make a difference to them.
pub fn refill(plan: Plan, setup: Setup) -> Plan {
  claim identical(result.setup, setup)
  claim stock.keeps_settled(setup, plan.layout(), result.bags, result.spare)
  claim if needs_no_shop(plan) and differ_only_in_shop(plan.setup, setup) {
    spending.has_same_table(result, plan)
  }

  layout = plan.layout()
  if not have_same_facts(plan.setup, setup) { return follow_new_facts(plan, setup) }
  prove stock.fits(setup, layout)

  is_same_budget = setup.budget == plan.setup.budget
  if not is_same_budget and plan.is_short_of_money() { return fill(setup, layout) }
  unmoved = if is_same_budget { Plan(setup, layout) } else { shop_again(setup, layout) }
  if not is_same_budget and unmoved.is_short_of_money() { return fill(setup, layout) }

  proof stock.unmoved_is_kept(setup, layout, unmoved.bags, unmoved.spare)
  proof accounts_for_every_id(plan)
  proof accounts_for_every_id(unmoved)
  prove has_same_stock(plan.setup, setup)
  unmoved
}

// A kind that's empty and isn't essential makes no difference to the bags. Nor does what's for sale
// make any to the table, once no bag depends on the shop for an essential.
fn follow_new_facts(plan: Plan, setup: Setup) -> Plan {
  claim identical(result.setup, setup)
  claim stock.keeps_settled(setup, plan.layout(), result.bags, result.spare)
  claim if needs_no_shop(plan) and differ_only_in_shop(plan.setup, setup) {
    spending.has_same_table(result, plan)
  }

  layout = plan.layout()
  is_idle_kind = differ_in_idle_kinds(plan.setup, setup)
  is_shop = setup.kinds == plan.setup.kinds and has_essentials_on_table(plan)
  if not (is_idle_kind or is_shop) or not can_table_stay(plan, setup) { return fill(setup, layout) }

  prove stock.fits(setup, layout)
  unmoved = if is_shop { shop_again(setup, layout) } else { Plan(setup, layout) }
  proof stock.unmoved_is_kept(setup, layout, unmoved.bags, unmoved.spare)
  proof accounts_for_every_id(plan)
  proof accounts_for_every_id(unmoved)
  unmoved
}

// Whether kinds have come or gone, but no gift and no essential has.
fn differ_in_idle_kinds(was: Setup, now: Setup) -> Bool {
  now.kinds.size != was.kinds.size
    and now.gifts == was.gifts
    and now.kinds.filter((_, kind) => kind.per_bag > 0)
      == was.kinds.filter((_, kind) => kind.per_bag > 0)
}

fn has_essentials_on_table(plan: Plan) -> Bool {
  claim if needs_no_shop(plan) { result }

  plan.bags.all(bag => {
    on_hand = Bag { ..bag, to_buy: [] }
    plan.setup.kinds.all((id, _) => on_hand.shortfall(plan.setup, id) <= 0)
  })
}

// Whether the same things are on the table, for the same people and with the same money.
fn can_table_stay(plan: Plan, now: Setup) -> Bool {
  claim if result {
    stock.fits(now, plan.layout()) and has_same_stock(plan.setup, now)
  }

  claim if differ_only_in_shop(plan.setup, now) { result }

  was = plan.setup
  proof accounts_for_every_id(plan)
  proof shop_changes_no_taste(plan, now)

  // Someone who declined a gift or a kind declines its name once it's removed. That's no reason to
  // share out again, unless the name is found in their own bag.
  is_removal = now.gifts.size < was.gifts.size or now.kinds.size < was.kinds.size
  now.budget == was.budget
    and now.people.keys() == was.people.keys()
    and (is_removal or now.people == was.people)
    and is_stock_in(was, now)
    and is_stock_in(now, was)
    and plan.bags.all(bag => bag.items.all(item => now.suits(bag.owner, item.gift)))
}

// Whether `other` has just as many of each gift that's on the table, the same but for being for
// sale.
fn is_stock_in(setup: Setup, other: Setup) -> Bool {
  claim result == every id: GiftId {
    if is_on_table(setup, id) {
      other.gifts.has(id)
        and other.gifts[id] == Gift { ..setup.gifts[id], is_for_sale: other.gifts[id].is_for_sale }
        and other.count_bought(id) == setup.count_bought(id)
    }
  }

  setup.gifts.all((id, gift) => {
    setup.stock(id) == 0
      or (other.gifts.get(id) is some(same)
        and same == Gift { ..gift, is_for_sale: same.is_for_sale }
        and other.bought(id) == setup.bought(id))
  })
}

// Whether two setups agree on all that sharing out the table depends on, apart from the budget.
fn have_same_facts(was: Setup, now: Setup) -> Bool {
  claim if result {
    now.people.keys() == was.people.keys() and every id, gift in now.gifts {
      was.gifts.has(id)
        and was.gifts[id].donated == gift.donated
        and was.count_bought(id) == now.count_bought(id)
    }
  }

  claim if result {
    every who: PersonId {
      every id: GiftId {
        if was.suits(who, id) { now.suits(who, id) returns _ and now.suits(who, id) }
      }
    }
  }

  (people, gifts, kinds) = (now.people.keys(), now.gifts.keys(), now.kinds.keys())
  people == was.people.keys()
    and gifts == was.gifts.keys()
    and kinds == was.kinds.keys()
    and gifts.all(id => without_words(now.gifts[id]) == without_words(was.gifts[id]))
    and gifts.all(id => now.bought(id) == was.bought(id))
    and people.all(who => {
      gifts.all(id => now.suits(who, id) == was.suits(who, id))
        and kinds.all(id => now.needed(who, id) == was.needed(who, id))
    })
}

fn without_words(gift: Gift) -> Gift { Gift { ..gift, name: "", contains: [] } }
