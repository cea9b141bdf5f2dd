import ./helpers {
  ann, bob, brittle, cotton_socks, cy, earl_grey, gifts_in, mint_tea, picks_in, tea_party,
  wool_socks,
}
import ./model
import ./refilling
import ./setup { Person }
import ./sketches { Sketch, party_from }

fn on_hand(plan: Plan) -> List<List<GiftId>> { plan.bags.map(bag => gifts_in(bag.items).sorted()) }

fn from(who: PersonId, gift: GiftId) -> Pick { Pick { place: :bag(who), gift } }

fn to_buy(who: PersonId, gift: GiftId) -> Pick { Pick { place: :bag(who), gift, is_to_buy: true } }

test "a swap is refused if either person has declined what they'd get" {
  plan = filling.fill(tea_party())
  expect swap(plan, from(ann, wool_socks), from(bob, brittle)) fails :declined(ann, brittle)
  expect swap(plan, from(bob, mint_tea), from(ann, earl_grey)) fails :declined(bob, earl_grey)
  expect move(plan, to_buy(bob, brittle), :bag(ann)) fails :declined(ann, brittle)
}

test "a thing to buy can be swapped for a donation" {
  plan = swap(filling.fill(tea_party()), from(ann, wool_socks), to_buy(bob, cotton_socks))
  expect on_hand(plan) == [[earl_grey], [mint_tea, wool_socks, brittle], [mint_tea, brittle]]
  expect plan.bags[0].to_buy[0] == Item { gift: cotton_socks, is_pinned: true }
  expect count_pins(plan) == 2 and count_pins(unpin_all(plan)) == 0
}

test "an essential that's taken out goes on the shopping list, ahead of the extras" {
  plan = move(filling.fill(Setup { ..tea_party(), budget: 14 }), from(cy, mint_tea), :spare)
  expect gifts_in(plan.spare) == [mint_tea]
  expect plan.bags.map(bag => gifts_in(bag.to_buy))
    == [[], [cotton_socks], [mint_tea, cotton_socks]]
}

test "a thing to buy can't be spare, or become an extra while an essential goes without" {
  plan = filling.fill(Setup { ..tea_party(), budget: 14 })
  expect move(plan, to_buy(bob, cotton_socks), :spare) fails :not_bought_yet(cotton_socks)
  expect move(plan, to_buy(bob, cotton_socks), :bag(ann)) fails :essentials_first(cotton_socks)
}

test "something that isn't there can't be moved" {
  expect move(filling.fill(tea_party()), from(cy, wool_socks), :spare) fails :gone

  // Nothing on the spare list is ever to buy.
  plan = move(filling.fill(tea_party()), from(ann, wool_socks), :spare)
  expect move(plan, Pick { place: :spare, gift: wool_socks, is_to_buy: true }, :bag(cy)) fails :gone
}

fn count_of(picks: [Pick], pick: Pick) -> Int { picks.count(other => other == pick) }

test "a swap exchanges just those two things, and keeps the rules" (
  sketch: Sketch,
  taps: List<(u8, u8)>,
) {
  var plan = filling.fill(party_from(sketch))
  for (first_tap, second_tap) in taps.first_items(6) {
    var expected = picks_in(plan)
    if expected.is_empty() { return }
    (a, b) = (Int(first_tap) % expected.size, Int(second_tap) % expected.size)
    (first, second) = (copy expected[a], copy expected[b])
    if first.place == second.place { continue }

    plan = swap(plan, first, second) catch refusal {
      expect match refusal {
        :declined(who, gift) => model.is_declined(plan.setup, who, gift)
        else => refusal is :essentials_first(_) and (first.is_to_buy or second.is_to_buy)
      }

      continue
    }

    expected[a].place = second.place
    expected[b].place = first.place
    found = picks_in(plan)
    for pick in found + expected {
      expect pick.is_to_buy or count_of(found, pick) == count_of(expected, pick)
    }

    model.expect_rules_kept(plan)
  }
}

test "a packed bag keeps its things when another person joins, and when the pins come out" (
  sketch: Sketch,
) {
  plan = filling.fill(party_from(sketch))
  bag = plan.bags.last() else return
  var larger = copy plan.setup
  larger.people[PersonId(99)] = Person { name: "Newcomer" }
  after = unpin_all(refilling.refill(set_packed(plan, bag.owner, true), larger))
  expect after.layout().bag_of(bag.owner).items == bag.items
  expect after.layout().bag_of(bag.owner).is_packed
  model.expect_rules_kept(after)
}
