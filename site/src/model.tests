// The brief's rules in the plainest form, to check the plan of any generated party against. This
// shares no code with the rules that it checks.
import ./bag { Bag, Item }
import ./plan { Plan }
import ./setup { Gift, GiftId, KindId, PersonId, Setup }
import ./sketches {
  EntrySketch, GiftSketch, PersonSketch, Sketch, Small, Word, joints, labels, party_from,
}

fn words_in(entry: Str) -> List<Word> {
  var barred = Text(entry)
  for joint in joints { barred = barred.replace(joint, "|") }
  things = barred.split('|').list()
  Word.all.filter(word => things.has(word.typed))
}

pub fn is_declined(party: Setup, who: PersonId, id: GiftId) -> Bool {
  gift = party.gifts[id]
  label = Text(gift.name.cut_text(" #").0)
  written = [label, party.kinds[gift.kind].name] + gift.contains
  party.people[who].declines.any(decline => match decline {
    :kind(kind) => kind == gift.kind
    :gift(other) => other == id
    :phrase(name) => name == gift.name or name == label
    :word(entry) => entry == gift.name
      or words_in(entry).any(word => word.found_in.any(text => written.has(text)))
  })
}

pub fn needs(party: Setup, who: PersonId, id: KindId) -> Int {
  is_excused = party.people[who].declines.any(decline => {
    decline == :kind(id)
      or (decline is :word(entry)
        and words_in(entry).any(word => word.kind == party.kinds[id].name))
  })

  if is_excused { 0 } else { party.kinds[id].per_bag }
}

// How many more of this gift's kind the bag holds than it should.
fn surplus(party: Setup, bag: Bag, id: GiftId) -> Int {
  kind = party.gifts[id].kind
  (bag.items + bag.to_buy).count(item => party.gifts[item.gift].kind == kind)
    - needs(party, bag.owner, kind)
}

// How many of a gift have been donated and bought.
pub fn stock(party: Setup, id: GiftId) -> Int {
  bought = party.receipts.values().filter(receipt => receipt.gift == id)
  party.gifts[id].donated + bought.sum(receipt => receipt.count)
}

pub fn cents_in(party: Setup, items: [Item]) -> Int {
  items.sum(item => party.gifts[item.gift].value.units)
}

// The cents that the budget leaves, after what was spent and what these bags have to buy.
pub fn cents_left(party: Setup, bags: [Bag]) -> Int {
  spent = party.receipts.values().sum(receipt => receipt.paid.units)
  max(party.budget.units - spent, 0) - bags.sum(bag => cents_in(party, bag.to_buy))
}

// Whether nothing of this gift's kind that's for sale, and would suit, costs less.
pub fn is_cheapest(party: Setup, who: PersonId, gift: Gift) -> Bool {
  not party.gifts.any((id, other) => {
    other.kind == gift.kind
      and other.is_for_sale
      and other.value < gift.value
      and not is_declined(party, who, id)
  })
}

pub fn expect_rules_kept(plan: Plan) {
  party = plan.setup
  on_hand = plan.bags.flat_map(bag => copy bag.items) + plan.spare
  left = cents_left(party, plan.bags)
  buys_extras = plan.bags.any(bag => bag.to_buy.any(item => surplus(party, bag, item.gift) > 0))

  expect left >= 0
  expect plan.bags.map(bag => bag.owner) == party.people.keys()
  expect plan.bags.all(bag => bag.to_buy.all(item => party.gifts[item.gift].is_for_sale))
  for id, gift in party.gifts {
    expect on_hand.count(item => item.gift == id) == stock(party, id)
    for bag in plan.bags {
      if is_declined(party, bag.owner, id) {
        expect (bag.items + bag.to_buy).all(item => item.gift != id)
      } else if gift.is_for_sale and surplus(party, bag, id) < 0 {
        expect not buys_extras and gift.value.units > left
      }
    }
  }
}

// Nobody is missing an essential while a suitable one lies spare or is another bag's extra.
pub fn expect_no_essential_wasted(plan: Plan) {
  party = plan.setup
  extras = plan.bags.flat_map(bag => {
    bag.items.filter(item => surplus(party, Bag { ..bag, to_buy: [] }, item.gift) > 0)
  })

  for item in extras + plan.spare {
    for bag in plan.bags {
      expect is_declined(party, bag.owner, item.gift)
        or surplus(party, Bag { ..bag, to_buy: [] }, item.gift) >= 0
    }
  }
}

// A bag without the extras that the page chose for it.
fn before_extras(party: Setup, bag: Bag) -> Bag {
  var bare = Bag { ..bag, to_buy: bag.to_buy.filter(item => item.is_pinned) }
  for item in bag.to_buy.sorted_by(item => party.gifts[item.gift].value) {
    if not item.is_pinned and surplus(party, bare, item.gift) < 0 { bare.to_buy.push(item) }
  }

  bare
}

// Each gift on the table that could leave a bag, and whether it could go without another of its
// kind in return.
fn movable(party: Setup, bag: Bag) -> List<(GiftId, Bool)> {
  party.gifts.keys()
    .filter(id => not bag.is_packed and bag.items.has(Item { gift: id }))
    .map(id => (id, surplus(party, bag, id) > 0))
}

// No move or swap that's allowed would bring closer two bags that are over a dollar apart.
pub fn expect_even(plan: Plan) {
  party = plan.setup
  bags = plan.bags.map(bag => before_extras(party, bag)).filter(bag => not bag.is_packed)
  cents = bags.map(bag => cents_in(party, bag.items + bag.to_buy))
  offers = bags.map(bag => movable(party, bag))
  liked = bags.map(bag => party.gifts.keys().filter(id => not is_declined(party, bag.owner, id)))
  for full in 0..bags.size {
    for thin in 0..bags.size {
      gap = cents[full] - cents[thin]
      if gap <= 100 { continue }
      for (id, can_go) in offers[full].filter(offer => liked[thin].has(offer.0)) {
        given = party.gifts[id]
        if can_go { expect (gap - 2 * given.value.units).abs() >= gap }
        for (other, can_come) in offers[thin].filter(offer => liked[full].has(offer.0)) {
          taken = party.gifts[other]
          if taken.kind == given.kind or (can_go and can_come) {
            expect (gap - 2 * (given.value - taken.value).units).abs() >= gap
          }
        }
      }
    }
  }
}

// The most that extras could add to a bag without adding more than `room`, by trying every list.
fn most_to_add(party: Setup, bag: Bag, room: Int) -> Int {
  var totals = Set.of([0])
  for id, gift in party.gifts {
    if not gift.is_for_sale or is_declined(party, bag.owner, id) { continue }
    allowed = 6 - bag.to_buy.count(item => item == Item { gift: id })
    for total in copy totals {
      for count in 1..=allowed {
        if total + count * gift.value.units <= room { totals.add(total + count * gift.value.units) }
      }
    }
  }

  var most = 0
  for total in totals { most = max(most, total) }
  most
}

// Extras pass neither the mark nor six of a gift. If there's the money to bring every bag up to the
// mark, a bag that's up to $100 short gets within a dollar of the most that it could.
pub fn expect_topped_up(plan: Plan) {
  party = plan.setup
  bare = plan.bags.map(bag => before_extras(party, bag))
  cents = bare.map(bag => cents_in(party, bag.items + bag.to_buy))
  fullest = cents.max() else return
  rooms = cents.map(held => max(min(fullest, party.stop_at?.units else fullest) - held, 0))
  is_enough = rooms.sum() <= cents_left(party, bare) and not wants_money(plan)
  for at, bag in plan.bags {
    added = cents_in(party, bag.items + bag.to_buy) - cents[at]
    expect added <= rooms[at]
    for id, _ in party.gifts {
      item = Item { gift: id }
      expect bag.to_buy.count(other => other == item)
        <= max(6, bare[at].to_buy.count(other => other == item))
    }

    if is_enough and rooms[at] <= 100_00 {
      expect added >= most_to_add(party, bare[at], rooms[at]) - 100
    }
  }
}

// In a bag that's past the amount to stop at, the page has listed only what the bag can't do
// without, and nothing cheaper would have done.
pub fn expect_stopped(plan: Plan) {
  party = plan.setup
  amount = party.stop_at else return
  for bag in plan.bags {
    if cents_in(party, bag.items + bag.to_buy) <= amount.units { continue }
    for item in bag.to_buy.filter(item => not item.is_pinned) {
      expect surplus(party, bag, item.gift) <= 0
      expect is_cheapest(party, bag.owner, party.gifts[item.gift])
    }
  }
}

// An amount to stop at makes no difference to the table or to how many gaps are filled. It never
// makes the list cost more, and it changes nothing if it's above the fullest bag.
pub fn expect_no_more_than(blank: Plan, plan: Plan) {
  party = plan.setup
  expect plan.spare == blank.spare
  expect plan.bags.map(bag => Bag { ..bag, to_buy: [] })
    == blank.bags.map(bag => Bag { ..bag, to_buy: [] })
  expect count_missing(party, plan.bags) == count_missing(party, blank.bags)
  expect plan.cost() <= blank.cost()

  values = blank.bags.map(bag => (bag.items + bag.to_buy).sum(item => party.gifts[item.gift].value))
  if values.all(value => value <= (party.stop_at else value)) { expect plan.bags == blank.bags }
}

// Whether some bag is missing an essential that more money would buy.
pub fn wants_money(plan: Plan) -> Bool {
  party = plan.setup
  plan.bags.any(bag => party.gifts.any((id, gift) => {
    gift.is_for_sale and not is_declined(party, bag.owner, id) and surplus(party, bag, id) < 0
  }))
}

// What a bag should offer to use. For each essential that's neither on the table nor pinned to buy
// for it, that's the first spare that would do.
pub fn spares_for(plan: Plan, bag: Bag) -> List<GiftId> {
  party = plan.setup
  certain = Bag { ..bag, to_buy: bag.to_buy.filter(item => item.is_pinned) }
  var found = List<GiftId>()
  for kind in party.kinds.keys() {
    usable = plan.spare.filter(item => {
      not item.is_pinned
        and party.gifts[item.gift].kind == kind
        and not is_declined(party, bag.owner, item.gift)
    })

    if gaps(party, certain, kind) > 0 and usable.first() is some(item) { found.push(item.gift) }
  }

  found
}

// How many essentials the bags will be without.
pub fn count_missing(party: Setup, bags: [Bag]) -> Int {
  bags.sum(bag => party.kinds.keys().sum(kind => gaps(party, bag, kind)))
}

fn gaps(party: Setup, bag: Bag, kind: KindId) -> Int {
  held = (bag.items + bag.to_buy).count(item => party.gifts[item.gift].kind == kind)
  max(needs(party, bag.owner, kind) - held, 0)
}

// The donations of one kind that have been used, and how many gaps have been filled so far.
data Way { used: List<GiftId>, filled: Int }

// The fewest essentials that could be missing if `bags` were added to, by trying every donation and
// every gift for sale in every gap. `free` is what's left on the table.
pub fn fewest_missing(party: Setup, bags: [Bag], free: [GiftId]) -> Int {
  money = cents_left(party, bags)
  var costs = Map.of_pairs([(Way { used: [], filled: 0 }, 0)])
  for kind in party.kinds.keys() {
    for bag in bags {
      suitable = party.gifts.keys()
        .filter(id => party.gifts[id].kind == kind and not is_declined(party, bag.owner, id))
      for _ in 0..gaps(party, bag, kind) {
        for way, cost in copy costs {
          for id in suitable {
            (gift, filled) = (party.gifts[id], way.filled + 1)
            if gift.is_for_sale and cost + gift.value.units <= money {
              keep_cheaper(edit costs, Way { ..way, filled }, cost + gift.value.units)
            }

            is_left = way.used.count(other => other == id) < free.count(other => other == id)
            if is_left and not bag.is_packed {
              keep_cheaper(edit costs, Way { used: (way.used + [id]).sorted(), filled }, cost)
            }
          }
        }
      }
    }

    // What was used of this kind makes no difference to the next.
    for way, cost in replace(edit costs, Map()) {
      keep_cheaper(edit costs, Way { ..way, used: [] }, cost)
    }
  }

  count_missing(party, bags) - (costs.keys().map(way => way.filled).max() else 0)
}

fn keep_cheaper(edit costs: Map<Way, Int>, way: Way, cost: Int) {
  costs[way] = min(cost, costs.get(way) else cost)
}

test "each person is refused just the gifts that they declined, and needs all the other kinds" (
  sketch: Sketch,
) {
  party = party_from(sketch)
  for who, _ in party.people {
    for id, _ in party.gifts { expect party.suits(who, id) != is_declined(party, who, id) }
    for id, _ in party.kinds { expect party.needed(who, id) == needs(party, who, id) }
  }
}

test "each word and phrase is found just where the model says" {
  gift = GiftSketch {
    kind: 0,
    half_dollars: 0,
    donated: 1,
    is_for_sale: true,
    label: 0,
    contains: [],
  }

  entries = Word.all.map(word => EntrySketch.typed(word, []))
    + List.filled_by(labels.size, at => EntrySketch.phrase(Small(at)))
  for entry in entries {
    person = PersonSketch { kind: none, gift: none, entries: [entry] }
    for pick in 0..=7 {
      gifts: List<GiftSketch> = [
        GiftSketch { ..gift, label: pick, kind: 1 },
        GiftSketch { ..gift, contains: [pick], kind: 2 },
        GiftSketch { ..gift, kind: pick },
      ]
      party = party_from(Sketch { per_bag: (1, 1, 1), gifts, people: [person], dollars: 0 })
      who = PersonId(0)
      for id, _ in party.gifts { expect party.suits(who, id) != is_declined(party, who, id) }
      for id, _ in party.kinds { expect party.needed(who, id) == needs(party, who, id) }
    }
  }
}
