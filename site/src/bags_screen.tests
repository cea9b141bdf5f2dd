import test_tabs { BrowserTab, css, open_tab }
import ./filling
import ./helpers { ann, tea_party }
import ./model
import ./plan { Plan }
import ./sketches { busy_sketch, party_from }
import ./visits {
  add_gifts, bag_values, contents, enter, go_to, money_figures, offers, open_plan, open_with,
  remarks, set_budget, start_our_own, swap_socks, warnings,
}

with test_tabs

test "two taps swap two things, and the shopping follows" {
  tab = open_with(tea_party())
  tab.click("Wool socks in Ann’s bag")
  expect tab.texts(css(".in-hand strong")) == ["Wool socks in Ann’s bag"]
  tab.click("Cotton socks to buy for Bob’s bag")

  // Bob now has $13. Ann is topped up with $4 of tea, and Cy with $3.
  expect contents(tab, "Bob") == ["Mint tea $3.00", "Wool socks $8.00", "Peanut brittle $2.00"]
  expect contents(tab, "Ann")
    == ["Earl Grey $4.00", "Earl Grey to buy $4.00", "Cotton socks to buy $5.00"]
  expect bag_values(tab) == ["$13.00", "$13.00", "$13.00"]
  expect tab.has_text(css(".toast"), "The shopping is now $17.00.")
  expect tab.count(css(".in-hand")) == 0 and tab.count(css(".pin")) == 2

  tab.click("Unpin and even out")
  expect bag_values(tab) == ["$12.00", "$12.00", "$12.00"] and tab.count(css(".pin")) == 0
}

test "a swap says what it did and what the shopping now costs, and counts its pins" {
  tab = open_tab("/")
  swap_socks(tab)
  expect tab.is_visible(
    "Swapped Wool socks in Ruth’s bag with Slipper socks in Mei’s bag. The shopping is now $49.50."
  )
  expect tab.texts(css(".hint p")).last() == "2 pinned by hand Unpin and even out"
  expect bag_values(tab) == List.filled(8, Text("$26.50"))
}

test "a thing to buy stays in hand if it would become an extra while an essential is missing" {
  tab = open_tab("/")
  set_budget(tab, "19")
  tab.click("Slipper socks to buy for Dolores’s bag")
  tab.click("Put it in Ruth’s bag")
  expect tab.texts(css(".in-hand strong")) == ["Slipper socks to buy for Dolores’s bag"]
  expect tab.texts(css(".problem"))
    == ["Slipper socks couldn’t be bought for that bag. The budget goes on essentials first."]
  expect money_figures(tab)[0] == "To buy $19.00"
}

test "a declined thing is marked, refused with a reason, and stays in hand" {
  tab = open_with(tea_party())
  tab.click("Peanut brittle in Bob’s bag")
  expect tab.count(css(".thing.barred")) == 2 and tab.is_visible("Not for Ann")
  for target in ["Wool socks in Ann’s bag", "Put it in Ann’s bag"] {
    tab.click(target)
    expect tab.texts(css(".problem")) == ["Ann would rather not get Peanut brittle."]
    expect tab.is_disabled("Undo")
  }

  tab.click("Put it in Cy’s bag")
  expect contents(tab, "Cy").has("Peanut brittle × 2 $4.00")
}

test "something can be made spare and brought back" {
  tab = open_with(tea_party())
  tab.click("Wool socks in Ann’s bag")
  tab.click("Make it spare")
  expect tab.texts(css(".spare .name")) == ["Wool socks"]
  expect contents(tab, "Ann") == ["Earl Grey $4.00", "Cotton socks to buy $5.00"]

  tab.click("Wool socks on the spare list")
  tab.click("Cotton socks to buy for Ann’s bag")
  expect tab.count(css(".spare .name")) == 0
  expect money_figures(tab) == ["To buy $14.00", "Left over $6.00"]
}

test "a second tap, Escape and Never mind all put the thing down" {
  tab = open_with(tea_party())
  for way in 0..3 {
    tab.click("Mint tea in Bob’s bag")
    expect tab.count(css(".in-hand")) == 1
    match way {
      0 => tab.click("Mint tea in Bob’s bag")
      1 => tab.press("escape")
      else => tab.click("Never mind")
    }

    expect tab.count(css(".in-hand")) == 0 and tab.is_disabled("Undo")
  }
}

test "a tap in the same bag, or on the same gift, picks that up instead" {
  tab = open_with(tea_party())
  for target in ["Peanut brittle in Bob’s bag", "Mint tea in Bob’s bag", "Mint tea in Cy’s bag"] {
    tab.click(target)
    expect tab.texts(css(".in-hand strong")) == [target] and tab.is_disabled("Undo")
  }
}

test "what's in hand is put down when another tab changes the plan" {
  first = open_with(tea_party())
  second = open_tab("/")
  first.click("Peanut brittle to buy for Bob’s bag")
  expect first.count(css(".in-hand")) == 1
  set_budget(second, "10")
  expect first.count(css(".in-hand")) == 0
}

test "a packed bag is left alone when more is donated" {
  tab = open_with(tea_party())
  tab.click("Bob’s bag is packed")
  expect tab.texts(css(".progress")) == ["1 of 3 packed"]
  go_to(tab, "Gifts")
  tab.click("Change Wool socks")
  tab.type("Number donated", "3")
  tab.click("Save")
  go_to(tab, "Bags")
  expect tab.is_checked("Bob’s bag is packed")
  expect contents(tab, "Bob").filter(row => not row.contains("to buy"))
    == ["Mint tea $3.00", "Peanut brittle $2.00"]
}

test "a packed bag still loses what's declined, and the page says to repack it" {
  tab = open_with(tea_party())
  for name in ["Ann", "Bob"] { tab.click("{name}’s bag is packed") }
  go_to(tab, "People")
  enter(tab, "Ann would rather not get", "wool")
  expect tab.is_visible("Packed bags have changed. Please repack for Ann.")
  go_to(tab, "Bags")
  expect not tab.is_checked("Ann’s bag is packed") and tab.is_checked("Bob’s bag is packed")
  expect not contents(tab, "Ann").has("Wool socks $8.00")
}

test "a bag is unticked when something is moved from it, or bought for it" {
  tab = open_with(tea_party())
  for name in ["Ann", "Bob", "Cy"] { tab.click("{name}’s bag is packed") }
  tab.click("Earl Grey in Ann’s bag")
  tab.click("Make it spare")
  expect tab.texts(css(".progress")) == ["2 of 3 packed"]
  go_to(tab, "Shopping")
  tab.click("Tick off Cotton socks")
  expect tab.is_visible("Packed bags have changed. Please repack for Bob, Cy.")
}

test "what couldn't come back in exchange is marked too" {
  tab = open_with(tea_party())
  tab.click("Wool socks in Ann’s bag")
  expect tab.texts(css(".barred .name")) == List.filled(4, Text("Peanut brittle"))
}

test "something declined that matches no gift is pointed out on that bag alone" {
  (entry, word, first_remark) = each(
    ("nut allergy", "nut allergy", "No gift mentions “nut allergy” so far."),
    ("nuts or lilies", "lilies", "Won’t get: Peanut brittle"),
  )

  tab = open_tab("/")
  expect not tab.screen().contains("Check by hand")
  go_to(tab, "People")
  enter(tab, "Mei would rather not get", entry)
  expect remarks(tab, "Mei")[0] == first_remark
  go_to(tab, "Bags")
  expect tab.texts(css(".by-hand")) == ["Check by hand: no gift mentions “{word}”"]
  expect tab.count(css("[aria-label=\"Mei’s bag\"] .by-hand")) == 1
}

test "each unmatched thing has its own line, until a gift mentions it" {
  var party = tea_party()
  party.people[ann].declines = [:word("lilies & soap"), :word("lilies"), :word("nuts")]
  tab = open_with(party)
  expect tab.texts(css(".by-hand"))
    == ["Check by hand: no gift mentions “lilies”", "Check by hand: no gift mentions “soap”"]
  go_to(tab, "Gifts")
  tab.click("Change Mint tea")
  enter(tab, "Contains", "lily petals")
  go_to(tab, "Bags")
  expect tab.texts(css(".by-hand")) == ["Check by hand: no gift mentions “soap”"]
}

test "the line about checking by hand isn't printed, from either screen" {
  var party = tea_party()
  party.people[ann].declines = [:word("nut allergy")]
  tab = open_with(party)
  expect tab.is_visible(css(".by-hand"))
  tab.set_printing(true)
  expect tab.is_visible("No nut allergy") and not tab.is_visible(css(".by-hand"))
  tab.set_printing(false)
  go_to(tab, "Print")
  expect tab.screen().contains("nut allergy") and not tab.screen().contains("Check by hand")
}

// Ann's and Bob's bags are packed, with socks still to buy, and then two pairs are donated.
fn open_with_late_socks() -> BrowserTab {
  tab = start_our_own("Ann, Bob")
  add_gifts(tab, [("Earl Grey", "🍵 Tea", "2", "4"), ("Cotton socks", "🧦 Socks", "0", "5")])
  go_to(tab, "Bags")
  set_budget(tab, "20")
  for name in ["Ann", "Bob"] { tab.click("{name}’s bag is packed") }
  go_to(tab, "Gifts")
  tab.click("Change Cotton socks")
  enter(tab, "Number donated", "2")
  go_to(tab, "Bags")
  tab
}

test "socks that come after the bags were packed are offered, and move only when that's pressed" {
  tab = open_with_late_socks()
  for name in ["Ann", "Bob"] {
    expect tab.is_checked("{name}’s bag is packed")
    expect offers(tab, name) == ["Use spare Cotton socks"]
  }

  expect money_figures(tab)[0] == "To buy $10.00"
  go_to(tab, "Shopping")
  expect tab.has_text(css(".offers"), "A spare could fill a gap for Ann, Bob.")

  tab.click("See the bags")
  tab.click(css("[aria-label=\"Ann’s bag\"] .offer"))
  expect contents(tab, "Ann") == ["Earl Grey $4.00", "Cotton socks $5.00"]
  expect tab.count(css("[aria-label=\"Ann’s bag\"] .pin")) == 1
  expect not tab.is_checked("Ann’s bag is packed") and tab.is_checked("Bob’s bag is packed")
  expect warnings(tab) == ["Packed bags have changed. Please repack for Ann."]
  expect money_figures(tab)[0] == "To buy $5.00"
  expect tab.texts(css(".spare .name")) == ["Cotton socks"]
  expect offers(tab, "Ann") == [] and offers(tab, "Bob") == ["Use spare Cotton socks"]
}

test "an offer isn't printed, from any screen" {
  tab = open_with_late_socks()
  for (screen, offer) in [("Bags", "Use spare"), ("Shopping", "A spare could")] {
    go_to(tab, screen)
    expect tab.screen().contains(offer)
    tab.set_printing(true)
    expect not tab.screen().contains(offer)
    tab.set_printing(false)
  }

  go_to(tab, "Print")
  expect not tab.screen().contains("Use spare") and not tab.screen().contains("A spare could")
}

// Every bag is packed, and then more of each gift comes. One bag's list is pinned, and so are the
// spares of one gift.
fn plan_with_late_gifts(seed: u32) -> Plan {
  var party = party_from(busy_sketch(seed))
  var layout = filling.fill(party).layout()
  for edit bag in layout.bags { bag.is_packed = true }
  for edit item in layout.bags[0].to_buy { item.is_pinned = true }
  for id in party.gifts.keys() { party.gifts[id].donated += 1 }

  layout = Plan(party, layout).layout()
  for edit item in layout.spare { item.is_pinned = item.gift == party.gifts.key_at(0) }
  Plan(party, layout)
}

test "each bag offers just the spares that it could use, and an offer is a move by hand" {
  set_time_limit(120s)
  plan = plan_with_late_gifts(u32(each(0..16)))
  tab = open_plan(plan)
  var offered = List<(Text, Text)>(), names = List<Text>()
  for bag in plan.bags {
    name = plan.setup.people[bag.owner].name
    gifts = model.spares_for(plan, bag).map(id => copy plan.setup.gifts[id].name)
    expect offers(tab, name) == gifts.map(gift => "Use spare {gift}")
    offered += gifts.map(gift => (name, gift))
    if not gifts.is_empty() { names.push(name) }
  }

  go_to(tab, "Shopping")
  (name, gift) = offered.last() else {
    expect tab.count(css(".offers")) == 0
    return
  }

  expect tab.has_text(css(".offers"), "for {names.join(", ")}.")
  go_to(tab, "Bags")
  tab.click(css("[aria-label=\"{name}’s bag\"] .offer", text: "Use spare {gift}"))
  pressed = tab.stored(:local, "gift-bags")
  tab.click("Undo")
  tab.click(css(".spare .thing[aria-label^=\"{gift}\"]"))
  tab.click("Put it in {name}’s bag")
  expect tab.stored(:local, "gift-bags") == pressed
}

// Picks something up by keyboard, and tabs through all that it could be swapped with.
fn expect_focus_in_sight(width: Int, height: Int) {
  tab = open_tab("/")
  tab.resize(width, height)
  tab.press_in("Chamomile in Ruth’s bag", "enter")
  for _ in 0..40 {
    tab.press("tab")
    expect not tab.bounding_box(css(".bags :focus")).overlaps(tab.bounding_box(css(".in-hand")))
  }
}

test "the focus doesn't go behind the bar that shows what's in hand" {
  set_time_limit(120s)
  expect_focus_in_sight(1280, 800)
}

test "the focus stays clear of that bar on a phone, a tablet and a short window too" {
  set_time_limit(120s)
  (width, height) = each((320, 640), (390, 800), (768, 1024), (1024, 600))
  expect_focus_in_sight(width, height)
}
