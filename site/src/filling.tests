import random
import ./bag { Bag, Item }
import ./helpers {
  ann, bob, brittle, cotton_socks, cy, earl_grey, gifts_in, loose, mint_tea, small_party,
  wool_socks,
}
import ./model { Sketch }
import ./purchases
import ./setup { Decline, Money, Person }
import ./tally

test "any party's bags keep the rules, and waste nothing" (sketch: Sketch, seed: u32) {
  for party in [sketch, model.busy_sketch(seed)].map(model.party_from) {
    plan = fill(party)
    model.expect_rules_kept(plan)
    model.expect_no_essential_wasted(plan)
    for item in plan.spare {
      expect party.people.all((who, _) => model.is_declined(party, who, item.gift))
    }
  }
}

test "busy parties have declines of every sort, extras to buy, and too little money" {
  plans = List.filled_by(100, seed => fill(model.party_from(model.busy_sketch(u32(seed)))))
  declines = plans.flat_map(plan => plan.setup.people.values()).flat_map(person => person.declines)
  expect declines.count(decline => decline is :phrase(_)) >= 50
  expect declines.count(decline => decline.things().size > 1) >= 50
  expect plans.count(is_short_of_money) >= 15
  expect plans.count(plan => purchases.list(plan).any(row => row.essential < row.count)) >= 15
}

test "a plan is made again exactly from its own layout" (sketch: Sketch) {
  plan = fill(model.party_from(sketch))
  expect Plan(plan.setup, plan.layout()) == plan
}

test "extras never take a bag past the fullest" (sketch: Sketch) {
  plan = fill(model.party_from(sketch))
  fullest = plan.bags.map(bag => bag.value(plan.setup)).max() else return
  expect plan.bags.any(bag => {
    bag.value(plan.setup) == fullest
      and bag.to_buy.all(item => bag.shortfall(plan.setup, plan.setup.gifts[item.gift].kind) >= 0)
  })
}

test "the rest is shared out around the essentials that have to be bought" {
  var party = Setup { ..small_party(), budget: 10 }
  party.gifts[mint_tea].donated = 3
  party.gifts[wool_socks].donated = 1
  party.gifts[brittle].donated = 2
  plan = fill(party)
  expect plan.bags.map(bag => gifts_in(bag.items + bag.to_buy).sorted()) == [
    [mint_tea, wool_socks],
    [mint_tea, cotton_socks, brittle],
    [mint_tea, cotton_socks, brittle],
  ]
}

test "what's pinned stays, until it's declined" {
  var party = small_party()
  party.gifts[brittle].donated = 3
  items = List.filled(2, Item { gift: brittle, is_pinned: true })
  earlier = Layout { bags: [Bag { owner: cy, items }], spare: items[..1].list() }
  expect fill(party, earlier).bags.map(bag => bag.items.size) == [0, 0, 2]

  party.people[cy].declines = [:gift(brittle)]
  expect fill(party, earlier).bags.map(bag => (bag.owner, bag.items.size))
    == [(ann, 1), (bob, 1), (cy, 0)]
}

test "a new name or a larger budget leaves the things on the table where they are" {
  var party = Setup { ..small_party(), budget: 30 }
  party.gifts[brittle].donated = 2
  plan = Plan(party, Layout { bags: [Bag { owner: cy, items: loose([brittle, brittle]) }] })

  party.people[ann].name = "Anne"
  expect refill(plan, party).layout() == plan.layout()
  party.budget = 40
  expect refill(plan, party).bags.map(bag => bag.items.size) == [0, 0, 2]
  party.gifts[brittle].donated = 3
  expect refill(plan, party).bags.map(bag => bag.items.size) == [1, 1, 1]
}

test "the bought socks go with the dear tea, and the donated ones with the cheap tea" {
  var party = Setup { ..small_party(), budget: 5 }
  party.people.retain((who, _) => who != cy)
  party.people[bob].declines = [:word("caffeine")]
  party.gifts[earl_grey].value = 6
  for id in [earl_grey, mint_tea, wool_socks] { party.gifts[id].donated = 1 }
  plan = fill(party)
  expect plan.bags.map(bag => bag.value(party)) == [11, 11]
  expect plan.bags.map(bag => gifts_in(bag.to_buy)) == [[cotton_socks], []]
}

test "the budget that's offered does buy every essential that's for sale" (sketch: Sketch) {
  plan = fill(model.party_from(Sketch { ..sketch, dollars: sketch.dollars % 16 }))
  raised = refill(plan, Setup { ..plan.setup, budget: tally.summary(plan).budget_needed })
  expect tally.summary(raised).missing == tally.summary(raised).not_for_sale
}

test "a party of 150 keeps the rules, and its bags come within two dollars of each other" {
  set_time_limit(120s)
  var rng = random.new(7), party = Setup { ..small_party(), budget: 900 }
  party.gifts.clear()
  for at in 0..40 {
    party.gifts[GiftId(at)] = Gift {
      name: "Gift {at}",
      kind: party.kinds.key_at(at % 3),
      value: Money.units(100 + 50 * rng.below(20)),
      donated: rng.below(35),
      contains: if at % 5 == 0 { ["nuts"] } else { [] },
    }
  }

  for at in 0..150 {
    declines: List<Decline> = if at % 4 == 0 { [:word("Nuts"), :gift(GiftId(at % 40))] } else { [] }
    party.people[PersonId(at)] = Person { name: "Person {at}", declines }
  }

  plan = fill(party)
  model.expect_rules_kept(plan)
  summary = tally.summary(plan)
  expect summary.missing == 0 and summary.fullest - summary.thinnest <= 2
}
