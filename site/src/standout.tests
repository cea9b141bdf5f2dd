import test_tabs { css }
import ./helpers { ann, bob, sweets, tea_party, wool_socks }
import ./setup { Gift, Setup }
import ./visits { bag_values, open_with }

fn with_hamper() -> Setup {
  var party = Setup { ..tea_party(), budget: 10 }
  party.gifts[GiftId(9)] = Gift {
    name: "Hamper",
    kind: sweets,
    value: 40,
    donated: 1,
    is_for_sale: false,
  }

  party
}

test "bags that match, or differ only in an essential, get no suggestion" {
  var party = Setup { ..tea_party(), budget: 10 }
  expect find(filling.fill(party)) is none
  party.gifts[wool_socks].value = 40
  expect find(filling.fill(party)) is none
  expect find(filling.fill(Setup {})) is none
}

test "a bag that a volunteer has made fuller gets no suggestion" {
  plan = filling.fill(tea_party())
  moved = moves.move(plan, Pick { place: :bag(ann), gift: wool_socks }, :bag(bob))
  expect find(moved) is none
}

test "the page offers to keep a very large donation spare" with test_tabs {
  // The hamper goes with the cheapest essentials, for $48, and the other two bags come to $12.
  tab = open_with(with_hamper())
  expect tab.has_text(css(".standout"), "bag is $36.00 ahead of the middle one.")
  tab.click("Keep Hamper spare")
  expect tab.texts(css(".spare .name")) == ["Hamper"] and tab.count(css(".standout")) == 0
  expect bag_values(tab) == ["$12.00", "$10.00", "$10.00"]
}
