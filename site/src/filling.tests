import random
import ./bag { Bag, Item }
import ./example
import ./helpers {
  ann, bob, brittle, cotton_socks, cy, earl_grey, gifts_by_bag, gifts_in, loose, mint_tea,
  small_party, socks, tea, wool_socks,
}
import ./model
import ./refilling { refill }
import ./setup { Budget, Decline, Gift, GiftId, Money, Person, PersonId }
import ./shopping_list
import ./sketches { Sketch, busy_sketch, crowded_party, party_from }
import ./tally

test "any party's bags keep the rules, and waste nothing" (sketch: Sketch, seed: u32) {
  for party in [sketch, busy_sketch(seed)].map(party_from) {
    plan = fill(party)
    model.expect_rules_kept(plan)
    model.expect_no_essential_wasted(plan)
    model.expect_even(plan)
    for item in plan.spare {
      expect party.people.all((who, _) => model.is_declined(party, who, item.gift))
    }
  }
}

fn expect_shared_well(party: Setup) {
  plan = fill(party)
  model.expect_rules_kept(plan)
  model.expect_even(plan)
  model.expect_topped_up(plan)
}

test "no move or swap would even out a crowded party's bags" (seed: u32, people: u8) {
  set_time_limit(120s)
  expect_shared_well(crowded_party(seed, 1 + people % 40))
}

test "no move or swap would even out 300 bags" {
  set_time_limit(120s)
  expect_shared_well(crowded_party(each(1, 2, 3), 300))
}

test "no move or swap would even out the bags, whatever the budget and the amount to stop at" {
  set_time_limit(120s)
  for seed in 0..400 {
    party = party_from(busy_sketch(u32(seed)))
    model.expect_even(fill(Setup { ..party, stop_at: Money.units(seed % 20 * 100) }))
  }
}

test "busy parties have declines of every sort, extras to buy, and too little money" {
  plans = List.filled_by(100, seed => fill(party_from(busy_sketch(u32(seed)))))
  declines = plans.flat_map(plan => plan.setup.people.values()).flat_map(person => person.declines)
  expect declines.count(decline => decline is :phrase(_)) >= 50
  expect declines.count(decline => decline.things().size > 1) >= 50
  expect plans.count(plan => plan.is_short_of_money()) >= 15
  expect plans.count(plan => shopping_list.rows(plan).any(row => row.essential < row.count)) >= 15
}

test "a plan is made again exactly from its own layout" (sketch: Sketch) {
  plan = fill(party_from(sketch))
  expect Plan(plan.setup, plan.layout()) == plan
}

test "extras never take a bag past the fullest" (sketch: Sketch) {
  plan = fill(party_from(sketch))
  fullest = plan.bags.map(bag => bag.value(plan.setup)).max() else return
  expect plan.bags.any(bag => {
    bag.value(plan.setup) == fullest
      and bag.to_buy.all(item => bag.shortfall(plan.setup, plan.setup.gifts[item.gift].kind) >= 0)
  })
}

test "the rest is shared out around the essentials that have to be bought" {
  var party = Setup { ..small_party(), budget: 10 }
  party.gifts[mint_tea].donated = 3
  party.gifts[wool_socks].donated = 1
  party.gifts[brittle].donated = 2
  plan = fill(party)
  expect plan.bags.map(bag => gifts_in(bag.items + bag.to_buy).sorted()) == [
    [mint_tea, wool_socks],
    [mint_tea, cotton_socks, brittle],
    [mint_tea, cotton_socks, brittle],
  ]
}

test "what's pinned stays, until it's declined" {
  var party = small_party()
  party.gifts[brittle].donated = 3
  items = List.filled(2, Item { gift: brittle, is_pinned: true })
  earlier = Layout { bags: [Bag { owner: cy, items }], spare: items[..1].list() }
  expect fill(party, earlier).bags.map(bag => bag.items.size) == [0, 0, 2]

  party.people[cy].declines = [:gift(brittle)]
  expect fill(party, earlier).bags.map(bag => (bag.owner, bag.items.size))
    == [(ann, 1), (bob, 1), (cy, 0)]
}

test "the bought socks go with the dear tea, and the donated ones with the cheap tea" {
  var party = Setup { ..small_party(), budget: 5 }
  party.people.retain((who, _) => who != cy)
  party.people[bob].declines = [:word("caffeine")]
  party.gifts[earl_grey].value = 6
  for id in [earl_grey, mint_tea, wool_socks] { party.gifts[id].donated = 1 }
  plan = fill(party)
  expect plan.bags.map(bag => bag.value(party)) == [11, 11]
  expect plan.bags.map(bag => gifts_in(bag.to_buy)) == [[cotton_socks], []]
}

// Each needs two pairs of socks, and two of Wool socks at $5 have been donated. Bob won't have the
// Cotton socks at $3.
fn socks_party(budget: Budget) -> Setup {
  var party = Setup { ..small_party(), budget }
  party.people.retain((who, _) => who != cy)
  party.people[bob].declines = [:gift(cotton_socks)]
  party.kinds[tea].per_bag = 0
  party.kinds[socks].per_bag = 2
  party.gifts[wool_socks] = Gift { ..party.gifts[wool_socks], value: 5, donated: 2 }
  party.gifts[cotton_socks].value = 3
  party
}

test "one bag gets both donations, if that's how the money fills every gap" {
  both: List<List<GiftId>> = [[cotton_socks, cotton_socks], [wool_socks, wool_socks]]
  expect gifts_by_bag(fill(socks_party(6))) == both
  expect gifts_by_bag(refill(fill(socks_party(each(0, 8, 99))), socks_party(6))) == both
}

test "each bag gets one donation, if giving both to one would fill no more gaps" {
  expect gifts_by_bag(fill(socks_party(0))) == [[wool_socks], [wool_socks]]
  expect gifts_by_bag(fill(socks_party(3))) == [[wool_socks, cotton_socks], [wool_socks]]
}

test "a dear essential that's traded gives way to a cheaper one, whatever the amount to stop at" {
  var party = Setup { ..socks_party(8), stop_at: each(none, Budget(17), Budget(18)) }
  slippers = GiftId(6)
  party.gifts[slippers] = Gift { name: "Slippers", kind: socks, value: 9, donated: 2 }
  party.gifts[wool_socks].donated = 0
  party.gifts[brittle] = Gift { ..party.gifts[brittle], value: 10, donated: 1 }
  party.people[bob].declines.push(:gift(brittle))

  // Ann trades her Slippers for the Wool socks that were to buy for Bob.
  expect gifts_by_bag(fill(party)) == [[cotton_socks, cotton_socks, brittle], [slippers, slippers]]
}

fn expect_most_gaps_filled(plan: Plan) {
  party = plan.setup
  empty = plan.bags.map(bag => Bag { owner: bag.owner, to_buy: pinned(bag.to_buy) })
  table = party.gifts.keys().flat_map(id => List.filled(party.stock(id), id))
  expect model.count_missing(party, plan.bags) == model.fewest_missing(party, empty, table)
}

test "no way of sharing and shopping fills more gaps, before or after the budget changes" (
  seed: u32,
  dollars: u8,
) {
  plan = fill(party_from(busy_sketch(seed)))
  expect_most_gaps_filled(plan)
  budget = Money.units(Int(dollars % 32) * 100)
  expect_most_gaps_filled(refill(plan, Setup { ..plan.setup, budget }))
}

// Three people and three gifts of a kind. Few busy parties are as tight as these, where each
// donation and each dollar matters.
fn tight_party(tastes: Int, dollars: Int) -> Setup {
  (cheap, middling, dear) = (brittle, cotton_socks, wool_socks)
  refusals: List<List<GiftId>> = [
    [],
    [cheap],
    [middling],
    [dear],
    [cheap, middling],
    [cheap, dear],
    [middling, dear],
  ]
  var party = Setup { ..socks_party(Money.units(dollars * 100)), people: small_party().people }
  party.gifts[brittle] = Gift { ..party.gifts[brittle], kind: socks, donated: tastes % 2 }
  for at, who in [ann, bob, cy] {
    party.people[who].declines = refusals[tastes / 7.pow(at) % 7].map(id => Decline.gift(id))
  }

  party
}

test "the most gaps are filled for any three people and three gifts of a kind" {
  set_time_limit(120s)
  for tastes in 0..7 * 7 * 7 {
    for dollars in [0, 3, 6, 9, 12, 15] {
      expect_most_gaps_filled(fill(tight_party(tastes, dollars)))
    }
  }
}

test "the most gaps are filled around whatever is pinned to buy" (
  tastes: u16,
  picks: List<(u8, u8)>,
) {
  set_time_limit(120s)
  var bags = [ann, bob, cy].map(owner => Bag { owner })
  for (who, gift) in picks.first_items(3) {
    item = Item { gift: [brittle, cotton_socks, wool_socks][gift % 3], is_pinned: true }
    bags[who % 3].to_buy.push(item)
  }

  for dollars in 0..18 {
    expect_most_gaps_filled(fill(tight_party(tastes, dollars), Layout { bags }))
  }
}

test "a party of 150 keeps the rules, and its bags come within two dollars of each other" {
  set_time_limit(120s)
  var rng = random.new(7), party = Setup { ..small_party(), budget: 900 }
  party.gifts.clear()
  for at in 0..40 {
    party.gifts[GiftId(at)] = Gift {
      name: "Gift {at}",
      kind: party.kinds.key_at(at % 3),
      value: Money.units(100 + 50 * rng.below(20)),
      donated: rng.below(35),
      contains: if at % 5 == 0 { ["nuts"] } else { [] },
    }
  }

  for at in 0..150 {
    declines: List<Decline> = if at % 4 == 0 { [:word("Nuts"), :gift(GiftId(at % 40))] } else { [] }
    party.people[PersonId(at)] = Person { name: "Person {at}", declines }
  }

  plan = fill(party)
  model.expect_rules_kept(plan)
  summary = tally.summary(plan)
  expect summary.missing == 0 and summary.fullest - summary.thinnest <= 2
}

test "a small and a large gift of each kind make equal bags, for up to 300 people" {
  set_time_limit(120s)
  people = each(80, 120, 300)
  var party = Setup { ..example.blank(), budget: 500 }
  for at in 0..people { party.people[PersonId(at)] = Person { name: "Person {at}" } }
  for at in 0..8 {
    party.gifts[GiftId(at)] = Gift {
      name: "Gift {at}",
      kind: party.kinds.key_at(at / 2),
      value: if at % 2 == 0 { 3 } else { 9 },
      donated: people / 2,
    }
  }

  plan = fill(party)
  expect Set.of(plan.bags.map(bag => bag.value(party))) == Set.of([Money(24)])
  expect plan.cost() == 0 and tally.summary(plan).missing == 0
}

test "a packed bag that has to be opened gives up its second tea to someone who has none" {
  var party = Setup { ..small_party(), budget: each(0, 3) }
  party.kinds[socks].per_bag = 0
  party.people.retain((who, _) => who != cy)
  party.gifts[mint_tea].donated = 2
  for id in [brittle, wool_socks] { party.gifts[id].donated = 1 }
  packed = Bag { owner: ann, items: loose([mint_tea, mint_tea, brittle]), is_packed: true }
  plan = fill(party, Layout { bags: [packed] })

  party.people[ann].declines = [:word("nuts")]
  expect refill(plan, party).bags.all(bag => gifts_in(bag.items).has(mint_tea))
}

test "a pinned thing to buy counts at its own price when the donations are shared" {
  var party = socks_party(15)
  party.kinds[tea].per_bag = 1
  party.gifts[earl_grey].value = 6
  chosen = Bag { owner: ann, to_buy: [Item { gift: earl_grey, is_pinned: true }] }
  expect gifts_by_bag(fill(party, Layout { bags: [chosen] }))
    == [[earl_grey, cotton_socks, cotton_socks], [mint_tea, wool_socks, wool_socks]]
}

test "a pinned thing to buy that's now declined doesn't send its bag to the back of the queue" {
  (cheap, middling) =
    (Item { gift: brittle, is_pinned: true }, Item { gift: cotton_socks, is_pinned: true })
  alone = Layout { bags: [Bag { owner: cy, to_buy: [cheap] }] }
  with_another = Layout {
    bags: [Bag { owner: bob, to_buy: [cheap, cheap] }, Bag { owner: cy, to_buy: [middling] }],
  }

  for dollars in 0..18 {
    expect_most_gaps_filled(fill(tight_party(49, dollars), alone))
    expect_most_gaps_filled(fill(tight_party(33, dollars), with_another))
  }
}

test "the cheapest essentials are bought even past the amount to stop at" {
  plan = fill(Setup { ..small_party(), budget: 99, stop_at: each(0, 7.99) })
  expect gifts_by_bag(plan) == List.filled(3, [mint_tea, cotton_socks].list())
}
