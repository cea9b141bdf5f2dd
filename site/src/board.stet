// A layout in a form that's quick to try things on. Gifts, kinds and bags go by their positions
// here, as `gift_at`, `kind_at` and `bag_at`, and what suits whom is worked out once.
import ./bag { Bag, Item, Layout, pinned }
import ./setup { GiftId, Setup }

// A gap of this many cents or less isn't worth giving up variety for. The last round of trades
// leaves two such bags alone, and extras that come this near to the best list are kept.
pub const near_enough = 100

pub data Thing { id: GiftId, gift_at: Size, kind_at: Size, cents: Int, is_to_buy: Bool = false }

// One bag.
pub type Hand {
  fixed: Bag,                            // What mustn't be moved.
  pub readonly loose: List<Thing> = [],  // What may be.
  pub readonly cents: Int = 0,
  suitable: List<Bool>,
  needs: List<Int>,
  movable: List<Int>,  // How many of each gift are loose and on the table.
  by_gift: List<Int>,
  by_kind: List<Int>,
}

pub data Board {
  things: List<Thing>,
  for_sale: List<Thing>,
  pile: List<Int>,  // How many of each thing are still to be given out.
  hands: List<Hand>,
  set_aside: List<Item>,
}

// The layout has to be of this setup's gifts, as a Plan's is.
pub fn Board.new(setup: Setup, layout: Layout) -> Board {
  var things = List<Thing>()
  for id, gift in setup.gifts {
    kind_at = setup.kinds.position(gift.kind) else panic("every gift has a kind")
    things.push(Thing { id, gift_at: things.size, kind_at, cents: gift.value.units })
  }

  Board {
    things,
    for_sale: things
      .filter(thing => setup.gifts[thing.id].is_for_sale)
      .map(thing => Thing { ..thing, is_to_buy: true }),
    pile: things.map(thing => layout.spare.count(item => item == Item { gift: thing.id })),
    hands: layout.bags.map(bag => Hand(setup, things, bag)),
    set_aside: pinned(layout.spare),
  }
}

// What's still in the pile is left out, so a Plan will put it on the spare list.
pub fn Board.layout(self) -> Layout {
  bags = @hands.map(hand => {
    var bag = copy hand.fixed
    for thing in hand.loose { bag.add(Item { gift: thing.id }, is_to_buy: thing.is_to_buy) }
    bag
  })

  Layout { bags, spare: @set_aside }
}

pub fn Board.bag_positions(self) -> List<Size> { List.filled_by(@hands.size, bag_at => bag_at) }

// Gives a bag one thing from the pile.
pub fn Board.deal(edit self, thing: Thing, to: Size) {
  @pile[thing.gift_at] -= 1
  @hands[to].add(thing)
}

// Moves one thing from one bag to another.
pub fn Board.pass(edit self, thing: Thing, from: Size, to: Size) {
  @hands[from].remove(thing)
  @hands[to].add(thing)
}

fn Hand.new(setup: Setup, things: [Thing], bag: Bag) -> Hand {
  var hand = Hand {
    fixed: Bag { ..bag, items: bag.settled_items(), to_buy: pinned(bag.to_buy) },
    suitable: things.map(thing => setup.suits(bag.owner, thing.id)),
    needs: setup.kinds.keys().map(kind => setup.needed(bag.owner, kind)),
    movable: List.filled(things.size, 0),
    by_gift: List.filled(things.size, 0),
    by_kind: List.filled(setup.kinds.size, 0),
  }

  for index, item in bag.items + bag.to_buy {
    gift_at = setup.gifts.position(item.gift) else panic("every item is a gift")
    thing = Thing { ..things[gift_at], is_to_buy: index >= bag.items.size }
    is_settled = item.is_pinned or (bag.is_packed and not thing.is_to_buy)
    if is_settled { hand.tally(thing, 1) } else { hand.add(thing) }
  }

  hand
}

// A packed bag takes nothing more from the table, but things may still be bought for it.
pub fn Hand.takes(self, thing: Thing) -> Bool {
  @suitable[thing.gift_at] and (thing.is_to_buy or not @fixed.is_packed)
}

// How much a thing would repeat what's in the bag. Each other gift of its kind counts once, and
// each copy of it twice.
pub fn Hand.repeats(self, thing: Thing) -> Int { @by_kind[thing.kind_at] + @by_gift[thing.gift_at] }

// How many of a gift the page itself has listed to buy for the bag.
pub fn Hand.listed(self, thing: Thing) -> Int {
  @loose.count(other => other.is_to_buy and other.gift_at == thing.gift_at)
}

pub fn Hand.can_give(self, thing: Thing) -> Bool { @movable[thing.gift_at] > 0 }

// Each different thing that may be moved, and how many of it.
pub fn Hand.loose_counts(self) -> List<(Thing, Int)> {
  @loose.group_by(thing => (thing.gift_at, thing.is_to_buy)).map((_, same) => (same[0], same.size))
}

// How many of a kind the bag could lose and still have its essentials.
pub fn Hand.surplus(self, kind_at: Size) -> Int { @by_kind[kind_at] - @needs[kind_at] }

pub fn Hand.add(edit self, thing: Thing) {
  @loose.push(thing)
  if not thing.is_to_buy { @movable[thing.gift_at] += 1 }
  @tally(thing, 1)
}

pub fn Hand.remove(edit self, thing: Thing) {
  _ = @loose.remove(@loose.find_last(thing) else panic("only a loose thing can be moved"))
  if not thing.is_to_buy { @movable[thing.gift_at] -= 1 }
  @tally(thing, -1)
}

fn Hand.tally(edit self, thing: Thing, change: Int) {
  @by_gift[thing.gift_at] += change
  @by_kind[thing.kind_at] += change
  @cents += change * thing.cents
}
