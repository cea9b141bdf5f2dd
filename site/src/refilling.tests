import ./bag { Layout }
import ./catalog
import ./helpers { ann, brittle, cy, loose, mint_tea, small_party, tea }

test "a new name or a larger budget leaves the things on the table where they are" {
  var party = Setup { ..small_party(), budget: 30 }
  party.gifts[brittle].donated = 2
  plan = Plan(party, Layout { bags: [Bag { owner: cy, items: loose([brittle, brittle]) }] })

  party.people[ann].name = "Anne"
  expect refill(plan, party).layout() == plan.layout()
  party.budget = 40
  expect refill(plan, party).bags.map(bag => bag.items.size) == [0, 0, 2]
  party.gifts[brittle].donated = 3
  expect refill(plan, party).bags.map(bag => bag.items.size) == [1, 1, 1]
}

// Nothing is essential. Cy has both of the brittle, which a fresh sharing would split.
fn lopsided(edit party: Setup) -> Plan {
  for id in party.kinds.keys() { party.kinds[id].per_bag = 0 }
  party.gifts[brittle].donated = 2
  Plan(party, Layout { bags: [Bag { owner: cy, items: loose([brittle, brittle]) }] })
}

test "removing what someone declined moves nothing, unless its name is in their own bag" {
  (who, sizes) = each((ann, [0, 0, 2]), (cy, [1, 1, 0]))
  var party = small_party()
  if each(true, false) {
    catalog.add_kind(edit party, "Nuts")
    party.people[who].declines = [:kind(party.kinds.key_at(3))]
  } else {
    party.gifts[mint_tea].name = "Nuts"
    party.people[who].declines = [:gift(mint_tea)]
  }

  plan = lopsided(edit party)
  match party.people[who].declines[0] {
    :kind(id) => catalog.remove_kind(edit party, id)
    else => expect catalog.remove_gift(edit party, mint_tea)
  }

  expect refill(plan, party).bags.map(bag => bag.items.size) == sizes
}

test "any other change to the gifts, the essentials or a decline still shares out afresh" {
  var party = small_party()
  plan = lopsided(edit party)
  var changes = List.filled(5, party)
  changes[0].gifts[brittle].value = 3
  changes[1].gifts[mint_tea] = Gift { ..plan.setup.gifts[mint_tea], value: 0, donated: 1 }
  changes[2].kinds[tea].per_bag = 1
  changes[3].people[ann].declines = [:gift(mint_tea)]
  changes[4].gifts[brittle] = Gift { ..party.gifts[brittle], name: "Toffee", is_for_sale: false }
  for changed in changes {
    expect copies(refill(plan, changed).bags[2].items, brittle) < 2
  }
}

test "what's for sale still shares out afresh while an essential isn't on the table" {
  var party = Setup { ..small_party(), budget: each(0, 99) }
  plan = lopsided(edit party)
  party.kinds[tea].per_bag = 1
  lacking = Plan(party, plan.layout())
  party.gifts[mint_tea].is_for_sale = false
  expect refill(lacking, party).bags.map(bag => bag.items.size) == [1, 1, 0]
}
