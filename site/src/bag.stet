// Bags and the things in them. These are plain data, which needn't keep any rule until they've been
// made into a Plan.
import ./setup { GiftId, KindId, Money, PersonId, Setup }

// One thing. It's pinned if a volunteer put it where it is, and then the page leaves it there.
pub data Item { gift: GiftId, is_pinned: Bool = false }

pub data Bag {
  key owner: PersonId,
  items: List<Item> = [],   // Things from the table.
  to_buy: List<Item> = [],  // Things from the shopping list.
  // Whether `items` are really in the bag, so the page mustn't change them.
  is_packed: Bool = false,
}

pub data Layout { bags: List<Bag> = [], spare: List<Item> = [] }

pub fn Layout.bag_of(self, owner: PersonId) -> Bag {
  @bags.first_where(bag => bag.owner == owner) else Bag { owner }
}

// The same things in the same places, and nothing to buy but what a volunteer chose.
pub fn Layout.with_only_pinned_to_buy(self) -> Layout {
  Layout { ..self, bags: @bags.map(bag => Bag { ..bag, to_buy: pinned(bag.to_buy) }) }
}

// Whether two lists of bags are the same, apart from what's still to buy.
pub spec fn differ_only_in_lists(after: [Bag], before: [Bag]) -> Bool {
  after.size == before.size and every at in 0..after.size {
    after[at].owner == before[at].owner
      and after[at].items == before[at].items
      and after[at].is_packed == before[at].is_packed
  }
}

pub fn Bag.add(edit self, item: Item, is_to_buy: Bool = false) {
  if is_to_buy { @to_buy.push(item) } else { @items.push(item) }
}

// The bag once all that was to buy of one gift has come. It then has to be packed again.
pub fn Bag.with_bought(self, id: GiftId) -> Bag {
  claim result.owner == @owner
  claim result.items == @items + @to_buy.filter(item => item.gift == id)
  claim result.to_buy == @to_buy.filter(item => item.gift != id)
  claim result.is_packed == (@is_packed and copies(@to_buy, id) == 0)

  arrived = @to_buy.filter(item => item.gift == id)
  Bag {
    owner: @owner,
    items: @items + arrived,
    to_buy: @to_buy.filter(item => item.gift != id),
    is_packed: @is_packed and arrived.is_empty(),
  }
}

pub fn pinned(items: [Item]) -> List<Item> { items.filter(item => item.is_pinned) }

// The things that only a volunteer may move.
pub fn Bag.settled_items(self) -> List<Item> {
  if @is_packed { @items } else { pinned(@items) }
}

pub fn copies(items: [Item], id: GiftId) -> Int {
  claim result
    == items.count(item => item == Item { gift: id })
      + items.count(item => item == Item { gift: id, is_pinned: true })

  items.count(item => item.gift == id)
}

pub fn pins(items: [Item], id: GiftId) -> Int {
  items.count(item => item.gift == id and item.is_pinned)
}

// The claims below count from the gifts as they were entered, and share no helper with the code.
pub spec fn cents_in(setup: Setup, items: [Item]) -> Int {
  items.sum(item => if setup.gifts.get(item.gift) is some(gift) { gift.value.units } else { 0 })
}

pub spec fn count_of_kind(setup: Setup, items: [Item], kind: KindId) -> Int {
  items.count(item => setup.gifts.get(item.gift) is some(gift) and gift.kind == kind)
}

pub fn worth(setup: Setup, items: [Item]) -> Money {
  claim result.units == cents_in(setup, items)

  Money.units(items.sum(item => setup.value_of(item.gift).units))
}

// What the bag will be worth once the shopping is done.
pub fn Bag.value(self, setup: Setup) -> Money {
  claim result.units == cents_in(setup, @items + @to_buy)

  worth(setup, @items) + worth(setup, @to_buy)
}

// Whether it will be worth more than the amount to stop at.
pub fn Bag.is_over(self, setup: Setup) -> Bool {
  claim result
    == (setup.stop_at is some(amount) and cents_in(setup, @items + @to_buy) > amount.units)

  setup.stop_at is some(amount) and @value(setup) > amount
}

// How many of a kind the bag will hold once the shopping is done.
pub fn Bag.held(self, setup: Setup, kind: KindId) -> Int {
  claim result == count_of_kind(setup, @items + @to_buy, kind)

  on_hand = @items.count(item => setup.is_of_kind(item.gift, kind))
  on_hand + @to_buy.count(item => setup.is_of_kind(item.gift, kind))
}

// How many more of a kind the bag would need even then. It's negative if there are more than
// enough.
pub fn Bag.shortfall(self, setup: Setup, kind: KindId) -> Int {
  claim count_of_kind(setup, @items + @to_buy, kind) + result == setup.needed(@owner, kind)

  setup.needed(@owner, kind) - @held(setup, kind)
}

// What's to buy for a bag, by the reason for it.
pub data Reasons { essentials: List<Item>, extras: List<Item> }

// The essentials are what the bag can't do without. Of two that would do, that's the cheaper.
pub fn Bag.reasons(self, setup: Setup) -> Reasons {
  var so_far = Bag { ..self, to_buy: [] }, extras = List<Item>()
  for item in @to_buy.sorted_by(item => setup.value_of(item.gift)) {
    is_needed = so_far.shortfall(setup, setup.gifts[item.gift].kind) > 0
    if is_needed { so_far.to_buy.push(item) } else { extras.push(item) }
  }

  Reasons { essentials: so_far.to_buy, extras }
}
