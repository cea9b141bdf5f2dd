// A plan for the bags, which can't break the rules. Only this module can make one, so the code that
// evens out the bags, a volunteer's swap and a saved file can all only make suggestions.
import json { Json }
import ./bag {
  Bag, Item, Layout, cents_in, copies, count_of_kind, differ_only_in_lists, pins, worth,
}
import ./setup { GiftId, KindId, Money, PersonId, Receipt, Setup, max_budget, needs_what_suits }
import ./shopping
import ./stock

part plan_proofs

pub type Plan {
  pub readonly setup: Setup,
  pub readonly bags: List<Bag>,
  pub readonly spare: List<Item>,
}
  claim stock.has_a_bag_each(@setup, @bags)
  // Nobody's bag contains something that they have declined.
  claim every bag in @bags { stock.all_suit(@setup, bag.owner, bag.items) }
  claim shopping.can_all_be_bought(@setup, @bags)
  // Every donated or purchased item is in exactly one bag or on the spare list.
  claim stock.is_accounted_for(@setup, @bags, @spare)
  // Missing essentials are bought before anything that only evens out value.
  claim shopping.puts_essentials_first(@setup, @bags)
  // The shopping list stays within the budget.
  claim shopping.cents_of(@setup, @bags) <= @setup.cents_allowed()

// Follows `wished` as far as the rules allow.
pub fn Plan.new(setup: Setup, wished: Layout) -> Plan {
  claim identical(result.setup, setup)
  claim stock.grants(setup, wished, result.bags, result.spare)
  claim if stock.fits(setup, wished) { differ_only_in_lists(result.bags, wished.bags) }

  Layout { bags, spare } = stock.hand_out(setup, wished)
  Plan { setup, bags: shopping.shop(setup, bags, wished), spare }
}

pub fn Plan.layout(self) -> Layout {
  claim result.bags == @bags and result.spare == @spare and stock.fits(@setup, result)

  Layout { bags: @bags, spare: @spare }
}

// Works out the shopping list from what's to buy in `wished`, and moves nothing.
pub fn Plan.with_list(self, wished: Layout) -> Plan {
  claim identical(result.setup, @setup) and result.spare == @spare
  claim differ_only_in_lists(result.bags, @bags)

  bags = @bags.map(bag => Bag { ..bag, to_buy: [] })
  Plan { setup: @setup, bags: shopping.shop(@setup, bags, wished), spare: @spare }
}

// Ticks one gift off the shopping list, as one purchase by the committee at its listed cost.
pub fn Plan.with_bought(self, id: GiftId) -> Plan {
  require @setup.gifts.has(id)
  claim result.bags == @bags.map(bag => bag.with_bought(id)) and result.spare == @spare

  // What comes off the list is just what's added to the money spent.
  claim @setup.differs_only_in_receipts(result.setup)
  claim result.setup.cents_spent() + shopping.cents_of(result.setup, result.bags)
    == @setup.cents_spent() + shopping.cents_of(@setup, @bags)

  var setup = copy @setup
  count = @bags.sum(bag => copies(bag.to_buy, id))
  if count > 0 {
    setup.add_receipt(Receipt { gift: id, count, paid: @setup.gifts[id].value * count })
  }

  bags = @bags.map(bag => bag.with_bought(id))
  proof buying_keeps_the_rules(self, setup, bags, id)
  Plan { setup, bags, spare: @spare }
}

// What the shopping list comes to.
pub fn Plan.cost(self) -> Money {
  claim result.units == shopping.cents_of(@setup, @bags)

  @bags.sum(bag => worth(@setup, bag.to_buy))
}

pub fn Plan.money_left(self) -> Money {
  // Following the list never takes the committee over its budget, counting what it has spent.
  claim result >= 0
  claim @cost() == 0 or @setup.spent() + @cost() + result == @setup.budget

  @setup.allowance() - @cost()
}

// Whether some bag is missing an essential that more money would buy.
pub fn Plan.is_short_of_money(self) -> Bool {
  @setup.gifts.any((id, _) => @bags.any(bag => shopping.would_fill_gap(@setup, bag, id)))
}

// The two rules about money again, in terms of what was entered, so that they don't rest on what
// `needed`, `shortfall` or `worth` say. `returns _` only supposes that memory doesn't run out.
pub proof fn essentials_come_first(plan: Plan, short: Bag, id: GiftId) {
  spec setup = plan.setup

  require plan.bags.has(short) and is_going_without(setup, short, id)
  require setup.suits(short.owner, id) returns _
    and shopping.would_fill_gap(setup, short, id) returns _

  // Nothing to buy takes any bag past what every bag should contain.
  claim every bag in plan.bags {
    every item in bag.to_buy {
      kind = setup.gifts[item.gift].kind
      if bag.shortfall(setup, kind) returns _ {
        count_of_kind(setup, bag.items + bag.to_buy, kind)
          <= (setup.kinds.get(kind)?.per_bag else 0)
      }
    }
  }

  // And buying one more for that bag would go over the budget.
  claim setup.cents_spent() + cents_to_buy(plan) + setup.gifts[id].value.units > setup.budget.units

  prove if setup.needed(short.owner, setup.gifts[id].kind) returns count {
    count == setup.kinds[setup.gifts[id].kind].per_bag
  } by {
    needs_what_suits(setup, short.owner, id)
  }

  prove shopping.would_fill_gap(setup, short, id)
  prove shopping.buys_only_essentials(setup, plan.bags)
  adds_up_the_same(setup, plan.bags)
}

pub proof fn stays_within_budget(plan: Plan) {
  claim cents_to_buy(plan) == 0
    or plan.setup.cents_spent() + cents_to_buy(plan) <= plan.setup.budget.units
}

spec fn cents_to_buy(plan: Plan) -> Int { plan.bags.sum(bag => cents_in(plan.setup, bag.to_buy)) }

proof fn adds_up_the_same(setup: Setup, bags: [Bag]) {
  claim bags.sum(bag => cents_in(setup, bag.to_buy)) == shopping.cents_of(setup, bags)
}

// Whether a bag has too few of a gift's kind, though that gift is for sale and would suit.
spec fn is_going_without(setup: Setup, bag: Bag, id: GiftId) -> Bool {
  gift = setup.gifts.get(id) else return false
  kind = setup.kinds.get(gift.kind) else return false
  gift.is_for_sale
    and setup.suits(bag.owner, id)
    and count_of_kind(setup, bag.items + bag.to_buy, gift.kind) < kind.per_bag
}

// A plan is saved as what was entered and where things are. Reading it goes through `Plan.new`, so
// a file that's been edited by hand can't break the rules either.
pub data Saved { setup: Setup, layout: Layout }

pub Saved is Json { is_saved = true }

pub Plan is StandIn {
  fn stand_in(self) -> Saved { Saved { setup: @setup, layout: @layout() } }

  fn from_stand_in(take saved: Saved) -> Plan? {
    if saved.setup.gifts.any((_, gift) => not saved.setup.kinds.has(gift.kind)) { return none }
    if not has_possible_receipts(saved) { return none }
    Plan(saved.setup, saved.layout)
  }
}

// The page lists every thing that it saves, and none of them cost more than the largest budget.
// Larger numbers could use up all the memory, or be too much to add up.
fn has_possible_receipts(saved: Saved) -> Bool {
  listed = saved.layout.bags.flat_map(bag => bag.items) + saved.layout.spare
  are_in_range = saved.setup.receipts.all((_, receipt) => {
    saved.setup.gifts.has(receipt.gift)
      and receipt.count <= listed.size
      and receipt.paid <= max_budget * receipt.count
  })

  are_in_range and saved.setup.gifts.all((id, _) => saved.setup.bought(id) <= copies(listed, id))
}

pub Plan is Json { is_saved = true }

// Opening a saved plan moves nothing, and takes out no pin and no tick.
pub proof fn reopens_as_it_was(plan: Plan) {
  claim if Plan.new(plan.setup, plan.layout()) returns reopened {
    differ_only_in_lists(reopened.bags, plan.bags)
      and every id, _ in plan.setup.gifts { pins(reopened.spare, id) == pins(plan.spare, id) }
  }
}
