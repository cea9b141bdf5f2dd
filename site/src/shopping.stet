// Deciding what's to buy. Whatever is asked for, missing essentials come first, and the list stays
// within the budget.
import ./bag { Bag, Item, Layout, differ_only_in_lists, pinned }
import ./setup { GiftId, KindId, Money, PersonId, Setup }

pub fn can_buy(setup: Setup, owner: PersonId, id: GiftId) -> Bool {
  claim result == (setup.suits(owner, id) and setup.gifts[id].is_for_sale)

  setup.gifts.get(id) is some(gift) and gift.is_for_sale and setup.suits(owner, id)
}

// Whether buying this gift would give the bag an essential that it's missing.
pub fn would_fill_gap(setup: Setup, bag: Bag, id: GiftId) -> Bool {
  gift = setup.gifts.get(id) else return false
  bag.shortfall(setup, gift.kind) > 0 and can_buy(setup, bag.owner, id)
}

pub spec fn cents_of(setup: Setup, bags: [Bag]) -> Int {
  bags.sum(bag => bag.to_buy.sum(item => setup.value_of(item.gift).units))
}

pub spec fn can_all_be_bought(setup: Setup, bags: [Bag]) -> Bool {
  every bag in bags {
    every item in bag.to_buy { can_buy(setup, bag.owner, item.gift) }
  }
}

// Nothing is bought for a bag that would have enough of its kind without it.
pub spec fn buys_only_essentials(setup: Setup, bags: [Bag]) -> Bool {
  every bag in bags { has_no_extras(setup, bag) }
}

pub spec fn has_no_extras(setup: Setup, bag: Bag) -> Bool {
  every item in bag.to_buy { bag.shortfall(setup, setup.gifts[item.gift].kind) >= 0 }
}

pub spec fn no_gap_for(setup: Setup, bags: [Bag], id: GiftId) -> Bool {
  every bag in bags { not would_fill_gap(setup, bag, id) }
}

// Something that only evens out value is bought only once no essential is left to buy. And an
// essential is left unbought only if the money that remains won't pay for it.
pub spec fn puts_essentials_first(setup: Setup, bags: [Bag]) -> Bool {
  every id, gift in setup.gifts {
    no_gap_for(setup, bags, id)
      or (buys_only_essentials(setup, bags)
        and cents_of(setup, bags) + gift.value.units > setup.cents_allowed())
  }
}

// Lists what to buy for bags that have nothing listed. It follows `wished` if the rules allow.
pub fn shop(setup: Setup, bags: [Bag], wished: Layout) -> List<Bag> {
  proved require every bag in bags { bag.to_buy.is_empty() }
  claim differ_only_in_lists(result, bags)
  claim can_all_be_bought(setup, result)
  claim cents_of(setup, result) <= setup.cents_allowed()
  claim puts_essentials_first(setup, result)

  var cart = Cart { setup, start: bags, bags: copy bags, money: setup.allowance() }
  extras = cart.buy_wished_essentials(wished)
  cart.buy_other_essentials()
  if not cart.has_gaps() { cart.buy_each(extras) }
  cart.bags
}

// Keeps to the list that the bags have, except that missing essentials are added if there's the
// money, and that what there isn't the money for is dropped, starting with the extras.
pub fn keep_to_list(setup: Setup, listed: [Bag]) -> List<Bag> {
  claim differ_only_in_lists(result, listed)

  bags = listed.map(bag => Bag { ..bag, to_buy: [] })
  reasons = listed.map(bag => bag.reasons(setup))
  var cart = Cart { setup, start: bags, bags: copy bags, money: setup.allowance() }
  cart.buy_listed(reasons.map(of_bag => copy of_bag.essentials))
  cart.buy_other_essentials()
  if not cart.has_gaps() { cart.buy_listed(reasons.map(of_bag => copy of_bag.extras)) }
  cart.bags
}

// Something to buy for the bag at a position.
data Order { at: Size, item: Item }

// A shopping trip that's under way.
type Cart { setup: read Setup, start: [Bag], bags: List<Bag>, money: Money }
  claim differ_only_in_lists(@bags, @start)
  claim can_all_be_bought(@setup, @bags)
  claim @money >= 0 and cents_of(@setup, @bags) + @money.units == @setup.cents_allowed()

// Buying never opens a gap, or brings money back.
spec fn Cart.follows(self, earlier: Cart) -> Bool {
  identical(@setup, earlier.setup)
    and identical(@start, earlier.start)
    and @money <= earlier.money
    and every id: GiftId {
      if no_gap_for(@setup, earlier.bags, id) { no_gap_for(@setup, @bags, id) }
    }
}

spec fn Cart.only_filled_gaps_since(self, earlier: Cart) -> Bool {
  @follows(earlier)
    and if buys_only_essentials(@setup, earlier.bags) { buys_only_essentials(@setup, @bags) }
}

spec fn Cart.is_done_with(self, id: GiftId) -> Bool {
  no_gap_for(@setup, @bags, id) or @setup.value_of(id) > @money
}

// Returns the wishes that weren't for a missing essential.
fn Cart.buy_wished_essentials(edit self, wished: Layout) -> List<Order> {
  claim @only_filled_gaps_since(old self)

  var extras = List<Order>()
  for at in 0..@bags.size {
    for item in wished.bag_of(@bags[at].owner).to_buy {
      order = Order { at, item }
      if not @buy_if_essential(order) { extras.push(order) }
    }
  }

  extras
}

// Starting with the cheapest gift fills as many gaps as the money can.
fn Cart.buy_other_essentials(edit self) {
  claim @only_filled_gaps_since(old self)
  claim every id, _ in @setup.gifts { @is_done_with(id) }

  by_price = @cheapest_first()
  for done, id in by_price {
    invariant every earlier in by_price[..done] { @is_done_with(earlier) }

    @fill_gaps_with(id)
  }
}

// Goes round the bags, so that each gets one before any gets a second.
fn Cart.fill_gaps_with(edit self, id: GiftId) {
  claim @only_filled_gaps_since(old self) and @is_done_with(id)

  while @setup.value_of(id) <= @money and @has_gap_for(id) {
    for at in @thinnest_first() { _ = @buy_if_essential(Order { at, item: Item { gift: id } }) }
  }
}

fn Cart.buy_each(edit self, orders: [Order]) {
  claim @follows(old self)

  for order in orders { _ = @buy(order) }
}

// Buys what it can of each bag's list, in the order that a new list is made: what's pinned, and
// then the cheapest, going round from the thinnest bag.
fn Cart.buy_listed(edit self, lists: [List<Item>]) {
  claim @follows(old self)

  for at, list in lists {
    for item in pinned(list) { _ = @buy(Order { at, item }) }
  }

  for id in @cheapest_first() {
    item = Item { gift: id }
    counts = lists.map(list => list.count(other => other == item))
    for round in 0..(counts.max() else 0) {
      @buy_each(@thinnest_first().filter(at => round < counts[at]).map(at => Order { at, item }))
    }
  }
}

fn Cart.buy_if_essential(edit self, order: Order) -> Bool {
  claim @only_filled_gaps_since(old self)

  would_fill_gap(@setup, @bags[order.at], order.item.gift) and @buy(order)
}

// Returns false if the gift can't be had, or there isn't the money.
fn Cart.buy(edit self, order: Order) -> Bool {
  require order.at < @bags.size
  claim @follows(old self)
  claim if would_fill_gap(@setup, (old @bags)[order.at], order.item.gift) {
    @only_filled_gaps_since(old self)
  }

  price = @setup.value_of(order.item.gift)
  if price > @money or not can_buy(@setup, @bags[order.at].owner, order.item.gift) { return false }
  spec before = @bags[order.at]
  @bags[order.at].to_buy.push(order.item)
  prove every kind: KindId {
    @bags[order.at].shortfall(@setup, kind)
      == before.shortfall(@setup, kind)
        - if @setup.gifts[order.item.gift].kind == kind { 1 } else { 0 }
  }

  prove if would_fill_gap(@setup, before, order.item.gift) and has_no_extras(@setup, before) {
    has_no_extras(@setup, @bags[order.at])
  }

  @money -= price
  true
}

fn Cart.has_gap_for(self, id: GiftId) -> Bool { @bags.any(bag => would_fill_gap(@setup, bag, id)) }

fn Cart.has_gaps(self) -> Bool { @setup.gifts.any((id, _) => @has_gap_for(id)) }

fn Cart.cheapest_first(self) -> List<GiftId> {
  @setup.gifts.keys().sorted_by(id => @setup.value_of(id))
}

fn Cart.thinnest_first(self) -> List<Int> {
  values = @bags.map(bag => bag.value(@setup))
  List.filled_by(@bags.size, at => at).sorted_by(at => values[at])
}
