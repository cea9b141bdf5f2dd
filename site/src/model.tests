// Generated parties, and the brief's rules in the plainest form, to check any plan against. This
// shares no code with the rules that it checks.
import ./bag { Bag }
import ./plan { Plan }
import ./setup { Decline, Gift, GiftId, Kind, KindId, Money, Person, PersonId, Setup }

pub type Small = Int where 0 <= it <= 7

pub data GiftSketch {
  kind: Small,
  half_dollars: u8,
  donated: Small,
  is_for_sale: Bool,
  has_nuts: Bool,
}

pub data PersonSketch { kind: Small?, gift: Small?, avoids_nuts: Bool }

pub data Sketch {
  per_bag: (Small, Small, Small),
  gifts: List<GiftSketch>,
  people: List<PersonSketch>,
  dollars: u8,
}

pub fn party_from(sketch: Sketch) -> Setup {
  var party = Setup { budget: Money.units(Int(sketch.dollars) * 100) }
  for at, count in [sketch.per_bag.0, sketch.per_bag.1, sketch.per_bag.2] {
    party.kinds[KindId(at)] = Kind { name: "Kind {at}", per_bag: count % 3 }
  }

  for at, gift in sketch.gifts.first_items(8) {
    party.gifts[GiftId(at)] = Gift {
      name: "Gift {at}",
      kind: KindId(gift.kind % 3),
      value: Money.units(Int(gift.half_dollars % 32) * 50),
      donated: gift.donated,
      is_for_sale: gift.is_for_sale,
      contains: if gift.has_nuts { ["nuts"] } else { [] },
    }
  }

  for at, person in sketch.people.first_items(6) {
    var declines = List<Decline>()
    if person.kind is some(kind) { declines.push(:kind(KindId(kind % 3))) }
    if person.gift is some(gift) { declines.push(:gift(GiftId(gift))) }
    if person.avoids_nuts { declines.push(:word("Nuts")) }
    party.people[PersonId(at)] = Person { name: "Person {at}", declines }
  }

  party
}

pub fn is_declined(party: Setup, who: PersonId, id: GiftId) -> Bool {
  (declines, gift) = (party.people[who].declines, party.gifts[id])
  declines.has(:gift(id))
    or declines.has(:kind(gift.kind))
    or (declines.has(:word("Nuts")) and gift.contains.has("nuts"))
}

// How many more of this gift's kind the bag holds than it should.
fn surplus(party: Setup, bag: Bag, id: GiftId) -> Int {
  kind = party.gifts[id].kind
  (bag.items + bag.to_buy).count(item => party.gifts[item.gift].kind == kind)
    - party.kinds[kind].per_bag
}

pub fn expect_rules_kept(plan: Plan) {
  party = plan.setup
  on_hand = plan.bags.flat_map(bag => copy bag.items) + plan.spare
  cost = plan.bags.sum(bag => bag.to_buy.sum(item => party.gifts[item.gift].value.units))
  spent = party.gifts.values().sum(gift => gift.value.units * gift.bought)
  left = max(party.budget.units - spent, 0) - cost
  buys_extras = plan.bags.any(bag => bag.to_buy.any(item => surplus(party, bag, item.gift) > 0))

  expect left >= 0
  for id, gift in party.gifts {
    expect on_hand.count(item => item.gift == id) == gift.donated + gift.bought
    for bag in plan.bags {
      if is_declined(party, bag.owner, id) {
        expect (bag.items + bag.to_buy).all(item => item.gift != id)
      } else if gift.is_for_sale and surplus(party, bag, id) < 0 {
        expect not buys_extras and gift.value.units > left
      }
    }
  }
}

// Nobody is missing an essential while a suitable one lies spare or is another bag's extra.
pub fn expect_no_essential_wasted(plan: Plan) {
  party = plan.setup
  extras = plan.bags.flat_map(bag => {
    bag.items.filter(item => surplus(party, Bag { ..bag, to_buy: [] }, item.gift) > 0)
  })

  for item in extras + plan.spare {
    for bag in plan.bags {
      expect is_declined(party, bag.owner, item.gift)
        or surplus(party, Bag { ..bag, to_buy: [] }, item.gift) >= 0
    }
  }
}
