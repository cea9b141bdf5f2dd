import random
import ./bag { Bag, Layout }
import ./helpers { ann, bob, brittle, cotton_socks, earl_grey, gifts_in, loose, mint_tea }
import ./helpers { small_party, sweets, wool_socks }
import ./model
import ./setup { Budget, Gift, GiftId, Person, PersonId, Setup }

// Nothing is essential, and only these gifts are for sale.
fn party_selling(for_sale: [GiftId], budget: Budget) -> Setup {
  var party = Setup { ..small_party(), budget }
  for id in party.kinds.keys() { party.kinds[id].per_bag = 0 }
  for id in party.gifts.keys() {
    party.gifts[id].is_for_sale = for_sale.has(id)
    party.gifts[id].donated = 1
  }

  party
}

// Ann has $8, Bob has $2, and Cy has nothing.
fn topped_up(party: Setup) -> List<List<GiftId>> {
  bags = [
    Bag { owner: ann, items: loose([wool_socks]) },
    Bag { owner: bob, items: loose([brittle]) },
  ]
  top_up(Plan(party, Layout { bags })).bags.map(bag => gifts_in(bag.to_buy))
}

test "with enough money, each bag is brought up to the fullest and no further" {
  party = party_selling([earl_grey, mint_tea], 500)
  expect topped_up(party) == [[], [mint_tea, mint_tea], [earl_grey, earl_grey]]
}

test "with little money, the thinnest bag is helped most" {
  expect topped_up(party_selling([brittle], 2)) == [[], [], [brittle]]
  expect topped_up(party_selling([brittle], 7)) == [[], [brittle], [brittle, brittle]]
  expect topped_up(party_selling([cotton_socks], 9)) == [[], [], [cotton_socks]]
}

test "nothing that's free is bought, and only a few of anything that's very cheap" {
  var party = party_selling([mint_tea, earl_grey], 500)
  party.gifts[mint_tea].value = 0
  party.gifts[earl_grey].value = 0.01
  expect topped_up(party)[2] == List.filled(6, earl_grey)
}

test "extras stop at the amount, and may reach it exactly" {
  party = party_selling([brittle], 500)
  amounts: List<Budget> = [0, 3.99, 4, 8, 100]
  counts = amounts.map(stop_at => topped_up(Setup { ..party, stop_at }).map(gifts => gifts.size))
  expect counts == [[0, 0, 0], [0, 0, 1], [0, 1, 2], [0, 3, 4], [0, 3, 4]]
}

test "the gifts are chosen to fit the amount, and not just cut short at it" {
  party = Setup { ..party_selling([earl_grey, mint_tea], 500), stop_at: 6 }
  expect topped_up(party) == [[], [earl_grey], [mint_tea, mint_tea]]
}

test "money that the amount saves on one bag doesn't become a dearer list for the others" {
  var party = party_selling([cotton_socks, mint_tea], 6)
  party.people[bob].declines = [:gift(mint_tea)]
  party.people[PersonId(4)] = Person { name: "Dee" }
  layout = Layout { bags: [Bag { owner: ann, items: loose([wool_socks]) }] }
  expect top_up(Plan(party, layout)).cost() == 5

  // Bob's socks are now too much, and tea for both Cy and Dee would be $6.
  party.stop_at = 4
  expect top_up(Plan(party, layout)).bags.map(bag => gifts_in(bag.to_buy))
    == [[], [], [mint_tea], []]
}

// Each bag holds one donation of up to `most` cents. The shop has cheap gifts and dear ones, and
// each person declines one of them or none.
fn uneven_bags(seed: u32, most: Int) -> (Setup, Layout) {
  var rng = random.new(seed), party = party_selling([], 0), layout = Layout {}
  party.gifts.clear()
  for at in 0..1 + rng.below(4) {
    value = Money.units(rng.below([100, most / 4, most][rng.below(3)]))
    party.gifts[GiftId(at)] = Gift { name: "Gift {at}", kind: sweets, value }
  }

  for at, owner in party.people.keys() {
    id = GiftId(10 + at)
    value = Money.units(rng.below(most))
    party.gifts[id] = Gift {
      name: "Gift {at}",
      kind: sweets,
      value,
      donated: 1,
      is_for_sale: false,
    }

    party.people[owner].declines = [:gift(GiftId(rng.below(8)))]
    layout.bags.push(Bag { owner, items: loose([id]) })
  }

  (party, layout)
}

fn expect_near_the_most(seed: u32) {
  for most in [10_00, 30_00, 100_00, 250_00] {
    (party, layout) = uneven_bags(seed, most)
    values = layout.bags.map(bag => bag.value(party).units)
    for mark in most / 8..=most by most / 8 {
      needed = values.sum(value => max(min(mark, values.max() else 0) - value, 0))
      for more in [0, most / 10, 3 * most] {
        funded = Setup { ..party, budget: Money.units(needed + more) }
        blank = top_up(Plan(funded, layout))
        limited = top_up(Plan(Setup { ..funded, stop_at: Money.units(mark) }, layout))
        model.expect_topped_up(blank)
        model.expect_topped_up(limited)
        model.expect_no_more_than(blank, limited)
      }
    }
  }
}

test "with just enough money or more, each bag gets near the most it could, at no extra cost" (
  seed: u32,
) {
  set_time_limit(120s)
  expect_near_the_most(seed)
}

test "that holds when the gifts that fit the amount best would cost more than a blank's" {
  expect_near_the_most(655860)
}

test "a bag that's more than $100 short gets at least what a gap of $100 would" {
  var party = party_selling([brittle, cotton_socks], 500)
  party.gifts[wool_socks].value = 150
  party.gifts[cotton_socks].value = 100
  party.gifts[brittle].value = 10
  expect topped_up(party)[2] == [cotton_socks] + List.filled(5, brittle)
}
