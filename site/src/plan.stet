// A plan for the bags, which can't break the rules. The only way to make one is `Plan.new`, so the
// code that evens out the bags, a volunteer's swap and a saved file can all only make suggestions.
import json { Json }
import ./bag { Bag, Item, Layout, worth }
import ./setup { Money, Setup }
import ./shopping
import ./stock

pub type Plan {
  pub readonly setup: Setup,
  pub readonly bags: List<Bag>,
  pub readonly spare: List<Item>,
}
  claim stock.has_a_bag_each(@setup, @bags)
  // Nobody's bag contains something that they have declined.
  claim every bag in @bags { stock.all_suit(@setup, bag.owner, bag.items) }
  claim shopping.can_all_be_bought(@setup, @bags)
  // Every donated or purchased item is in exactly one bag or on the spare list.
  claim stock.is_accounted_for(@setup, @bags, @spare)
  // Missing essentials are bought before anything that only evens out value.
  claim shopping.puts_essentials_first(@setup, @bags)
  // Suggested purchases stay within the budget.
  claim shopping.cents_of(@setup, @bags) <= @setup.cents_allowed()

// Follows `wished` as far as the rules allow.
pub fn Plan.new(setup: Setup, wished: Layout) -> Plan {
  claim identical(result.setup, setup)

  Layout { bags, spare } = stock.hand_out(setup, wished)
  Plan { setup, bags: shopping.shop(setup, bags, wished), spare }
}

pub fn Plan.layout(self) -> Layout { Layout { bags: @bags, spare: @spare } }

// What the shopping list comes to.
pub fn Plan.cost(self) -> Money {
  claim result.units == shopping.cents_of(@setup, @bags)

  @bags.sum(bag => worth(@setup, bag.to_buy))
}

pub fn Plan.money_left(self) -> Money {
  // Following the list never takes the committee over its budget, counting what it has spent.
  claim result >= 0
  claim @cost() == 0 or @setup.spent() + @cost() + result == @setup.budget

  @setup.allowance() - @cost()
}

// A plan is saved as what was entered and where things are. Reading it goes through `Plan.new`, so
// a file that's been edited by hand can't break the rules either.
pub data Saved { setup: Setup, layout: Layout }

pub Plan is StandIn {
  fn stand_in(self) -> Saved { Saved { setup: @setup, layout: @layout() } }

  fn from_stand_in(take saved: Saved) -> Plan? {
    if saved.setup.gifts.any((_, gift) => not saved.setup.kinds.has(gift.kind)) { return none }
    Plan(saved.setup, saved.layout)
  }
}

pub Plan is Json
