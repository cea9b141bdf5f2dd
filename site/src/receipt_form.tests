import test_tabs { BrowserTab, css, open_blank_tab, open_tab }
import ./visits {
  TypedGift, add_gifts, bag_values, bought, contents, enter, go_to, listed, money_figures, on_table,
  record, set_budget, shop_in_example, start_our_own, warnings,
}

with test_tabs

// A plan of our own, on the Shopping screen.
fn own_plan(declines: [(Str, Str)], gifts: [TypedGift], budget: Str) -> BrowserTab {
  tab = start_our_own("Ann, Bob, Cy")
  for (name, entry) in declines { enter(tab, "{name} would rather not get", entry) }
  add_gifts(tab, gifts)
  go_to(tab, "Shopping")
  set_budget(tab, budget)
  tab
}

test "a row opens the form filled in, and its real price changes no bag and no other row" {
  tab = open_tab("/")
  values = bag_values(tab)
  go_to(tab, "Shopping")
  others = listed(tab).filter(row => not row.starts_with("Slipper socks"))
  tab.click("Record Slipper socks")
  expect (tab.value("How many"), tab.value("Total paid ($)")) == ("2", "10.00")
  enter(tab, "Total paid ($)", "$12.98")
  expect listed(tab) == others and others.size == 3 and warnings(tab) == []
  expect money_figures(tab) == ["Spent $12.98", "To buy $12.00", "Left over $25.02"]
  expect bought(tab) == ["Slipper socks × 2 $12.98, paid by Committee"]

  go_to(tab, "Bags")
  for name in ["Dolores", "Ignacio"] { expect contents(tab, name).has("Slipper socks $5.00") }
  expect bag_values(tab) == values

  go_to(tab, "Gifts")
  tab.click("Change Slipper socks")
  enter(tab, "Worth each ($)", "6")
  go_to(tab, "Shopping")
  expect money_figures(tab)[0] == "Spent $12.98"
}

test "a gift that wasn't listed fills the gaps that it suits, and the rest are spare" {
  tab = own_plan(
    [("Ann", "wool")],
    [("Cotton socks", "🧦 Socks", "0", "5"), ("Wool socks", "🧦 Socks", "0", "9")],
    "40",
  )
  expect listed(tab) == ["Cotton socks Essential For Ann, Bob, Cy 3 $5.00 $15.00"]
  go_to(tab, "Bags")
  tab.click("Bob’s bag is packed")
  go_to(tab, "Shopping")
  record(tab, "Wool socks", "3", "12")
  expect warnings(tab) == ["Packed bags have changed. Please repack for Bob."]
  expect money_figures(tab) == ["Spent $12.00", "To buy $5.00", "Left over $23.00"]

  go_to(tab, "Bags")
  for name in ["Bob", "Cy"] { expect contents(tab, name) == ["Wool socks $9.00"] }
  expect contents(tab, "Ann") == ["Cotton socks to buy $5.00"]
  expect tab.texts(css(".spare .name")) == ["Wool socks"] and tab.count(css(".pin")) == 0
  expect not tab.is_checked("Bob’s bag is packed")

  tab.click("Undo")
  expect tab.is_checked("Bob’s bag is packed") and money_figures(tab)[0] == "To buy $15.00"
}

test "an essential is served before any bag is evened out" {
  tab = own_plan(
    [("Ann", "sampler"), ("Cy", "sampler, Earl")],
    [
      ("Earl Grey", "🍵 Tea", "1", "4.50"),
      ("Tea sampler", "🍵 Tea", "1", "8.50"),
      ("Mint tea", "🍵 Tea", "0", "4"),
    ],
    "20",
  )
  expect listed(tab) == ["Mint tea 1 essential, 2 to even out For Ann, Cy × 2 3 $4.00 $12.00"]
  record(tab, "Mint tea", "1", "4")
  expect on_table(tab) == [["Earl Grey $4.50"], ["Tea sampler $8.50"], ["Mint tea $4.00"], []]
  record(tab, "Mint tea", "1", "0")
  expect on_table(tab)[0] == ["Earl Grey $4.50", "Mint tea $4.00"]
  expect listed(tab) == ["Mint tea To even out For Cy 1 $4.00 $4.00"]
  expect money_figures(tab) == ["Spent $4.00", "To buy $4.00", "Left over $12.00"]
}

test "money that's saved goes to a missing essential, with a notice" {
  tab = own_plan([], [("Cotton socks", "🧦 Socks", "0", "5")], "10")
  expect listed(tab) == ["Cotton socks Essential For Ann, Bob 2 $5.00 $10.00"]
  record(tab, "Cotton socks", "2", "4.50")
  expect on_table(tab) == [["Cotton socks $5.00"], ["Cotton socks $5.00"], [], []]
  expect listed(tab) == ["Cotton socks Essential For Cy 1 $5.00 $5.00"]
  expect warnings(tab) == ["Added to the list: Cotton socks for Cy."]
  expect money_figures(tab) == ["Spent $4.50", "To buy $5.00", "Left over $0.50"]
}

test "bad input is refused with a reason, and changes nothing" {
  tab = shop_in_example()
  count_reason = "Enter how many, as a whole number from 1 to 999."
  paid_reason = "Enter the total paid in dollars, such as 12 or 12.98, up to 999999.99."
  var tries: List<(Str, Str, Str, Str)> = [("Choose…", "1", "1", "Choose what was bought.")]
  for count in ["0", "1.5", "1000", "", "-1"] { tries.push(("Jigsaw", count, "1", count_reason)) }
  for paid in ["", "-1", "4.999", "abc", "1000000"] {
    tries.push(("Jigsaw", "1", paid, paid_reason))
  }

  for (gift, count, paid, reason) in tries {
    record(tab, gift, count, paid)
    expect tab.texts(css("form [role=alert]")) == [reason]
    tab.click("Cancel")
    expect money_figures(tab) == ["To buy $22.00", "Left over $28.00"] and tab.is_disabled("Undo")
  }
}

test "the most that can be typed is recorded, of a gift that we can't buy more of" {
  tab = shop_in_example()
  record(tab, "Jigsaw", "999", "$999,999.99")
  tab.reload()
  expect money_figures(tab) == ["Spent $999,999.99", "To buy $0.00", "Overspent $999,949.99"]
  expect tab.texts(css(".spare .name")) == ["Jigsaw × 999"]
}

test "the total may have a decimal comma where the budget may" {
  tab = open_blank_tab()
  tab.set_language("de")
  tab.visit("/")
  go_to(tab, "Shopping")
  record(tab, "Lip balm", "1", "1,25")
  expect money_figures(tab)[0] == "Spent $1.25"
}

test "two windows' purchases are both kept, and a gift that one has removed is refused" {
  (first, second) = (shop_in_example(), shop_in_example())
  for tab in [first, second] { tab.click("Record Chamomile") }
  for tab in [first, second] { tab.click("Record") }
  expect money_figures(first) == ["Spent $14.00", "To buy $15.00", "Left over $21.00"]
  expect on_table(first).last() == ["Chamomile × 2"]

  first.click("Record Lip balm")
  go_to(second, "Gifts")
  second.click("Change Lip balm")
  second.click("Remove")
  first.click("Record")
  expect first.texts(css("form [role=alert]")) == ["Choose what was bought."]
}
