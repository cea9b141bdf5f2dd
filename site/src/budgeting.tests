import ./bag { Bag, Layout }
import ./filling { fill }
import ./helpers { brittle, cy, loose, small_party }
import ./model
import ./setup { Money, Person, PersonId }
import ./sketches { Sketch, busy_sketch, party_from }

test "the budget that's offered does buy every essential that's for sale" (sketch: Sketch) {
  plan = fill(party_from(Sketch { ..sketch, dollars: sketch.dollars % 16 }))
  budget = budget_to_offer(plan) else panic("no generated party needs a million")
  raised = refill(plan, Setup { ..plan.setup, budget })
  expect tally.summary(raised).missing == tally.summary(raised).not_for_sale
}

test "no budget is offered if what's needed is too large to enter" {
  var party = small_party()
  for id in party.gifts.keys() { party.gifts[id].value = 9_999.99 }
  for at in 4..=50 { party.people[PersonId(at)] = Person { name: "Person {at}" } }
  expect budget_to_offer(fill(party)) == 999_999.00
  party.people[PersonId(51)] = Person { name: "Person 51" }
  expect budget_to_offer(fill(party)) is none
}

test "an amount to stop at holds back the extras, and does nothing else" (seed: u32, dollars: u8) {
  set_time_limit(120s)
  party = party_from(Sketch { ..busy_sketch(seed), dollars })
  blank = fill(party)
  fullest = tally.summary(blank).fullest
  for less in [-1, 0, 50, 150, 400, 900, fullest.units] {
    stop_at = Budget.of(fullest - Money.units(less)) else continue
    filled = fill(Setup { ..party, stop_at })
    model.expect_no_more_than(blank, filled)

    set = set_stop_at(blank, stop_at)
    model.expect_no_more_than(set_stop_at(set, none), set)
    for plan in [filled, set] {
      model.expect_rules_kept(plan)
      model.expect_stopped(plan)
      model.expect_topped_up(plan)
    }
  }
}

test "an amount to stop at moves nothing even when money is short, as a new budget would" {
  var party = Setup { ..small_party(), budget: 3 }
  party.gifts[brittle].donated = 2
  plan = Plan(party, Layout { bags: [Bag { owner: cy, items: loose([brittle, brittle]) }] })
  expect set_stop_at(plan, 2).bags.map(bag => bag.items.size) == [0, 0, 2]
}
