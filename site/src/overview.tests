import test_tabs { css, open_tab }
import ./helpers { cotton_socks, socks, tea_party, wool_socks }
import ./setup { Receipt, Setup }
import ./visits {
  add_gift, add_gifts, bag_values, contents, enter, go_to, guests, money_figures, open_gift_form,
  open_with, set_budget, start_our_own,
}

with test_tabs

test "the bags, the figures and the chart agree with a sum done by hand" {
  tab = open_with(tea_party())
  expect contents(tab, "Ann") == ["Earl Grey $4.00", "Wool socks $8.00"]
  expect contents(tab, "Bob") == [
    "Mint tea $3.00",
    "Peanut brittle $2.00",
    "Cotton socks to buy $5.00",
    "Peanut brittle to buy $2.00",
  ]
  expect bag_values(tab) == ["$12.00", "$12.00", "$12.00"]
  expect tab.texts(css(".overview h2")) == ["3 bags, each worth $12.00"]
  expect money_figures(tab) == ["To buy $14.00", "Left over $6.00"]
  expect tab.texts(css(".verdict")) == ["No essential is missing."]

  height = (
    tab.attribute(css(".column:nth-child(2) .on-hand"), "style"),
    tab.attribute(css(".column:nth-child(2) .to-buy"), "style"),
  )
  expect height == ("height: 41.6%;", "height: 58.3%;")
}

test "the chart has names under its columns for up to sixteen bags" {
  tab = start_our_own(guests(16).join("\n"))
  add_gifts(tab, [("Cocoa", "🍵 Tea", "17", "3")])
  go_to(tab, "Bags")
  expect tab.texts(css(".column span")) == guests(16)

  go_to(tab, "People")
  enter(tab, "Add names", "Ann")
  go_to(tab, "Bags")
  expect tab.count(css(".column")) == 17 and not tab.is_visible(css(".column span"))
  expect tab.texts(css(".overview h2")) == ["17 bags, each worth $3.00"]
}

test "a budget that's too small names what's missing, and what would be enough" {
  tab = open_with(tea_party())
  set_budget(tab, "9")
  expect money_figures(tab) == ["To buy $5.00", "Left over $4.00"]
  expect tab.texts(css(".gap")) == ["Missing: Socks The budget doesn’t stretch to it."]

  // Ann has Earl Grey and the bought socks, Bob has the wool ones, and Cy has all the brittle.
  expect bag_values(tab) == ["$9.00", "$11.00", "$7.00"]
  expect tab.texts(css(".overview h2")) == ["3 bags, from $7.00 to $11.00"]
  expect tab.has_text(css(".verdict"), "The budget leaves 1 essential missing.")

  tab.click("Raise it to $10.00")
  expect tab.count(css(".gap")) == 0 and tab.value("Budget") == "10.00"
}

test "an essential that can't be bought isn't blamed on the budget" {
  var party = tea_party()
  for id in [cotton_socks, wool_socks] { party.gifts[id].is_for_sale = false }
  tab = open_with(party)
  expect tab.texts(css(".verdict")) == ["There’s nothing suitable to buy for 2 missing essentials."]
}

test "a change can be undone and redone, and outlasts a reload" {
  tab = open_with(tea_party())
  expect tab.is_disabled("Undo")
  set_budget(tab, "12")
  tab.click("Undo")
  expect tab.value("Budget") == "20.00" and tab.is_disabled("Undo")
  tab.click("Redo")
  tab.reload()
  expect money_figures(tab) == ["To buy $12.00", "Left over $0.00"]
}

test "two tabs show the same plan, and one can't undo the other's work" {
  first = open_with(tea_party())
  second = open_tab("/")
  set_budget(first, "12")
  set_budget(second, "30")
  expect money_figures(first) == ["To buy $14.00", "Left over $16.00"]
  expect first.is_disabled("Undo")
}

test "what's missing is counted, and the budget that's offered covers what was spent" {
  var party = Setup { ..tea_party(), budget: 5 }
  party.add_receipt(Receipt { gift: cotton_socks, count: 1, paid: 5 })
  party.kinds[socks].per_bag = 2
  tab = open_with(party)

  // Six pairs are needed and two are on the table, so $20 is wanted on top of the $5.
  expect tab.texts(css(".verdict.warning"))
    == ["The budget leaves 4 essentials missing. Raise it to $25.00"]
  expect tab.texts(css(".gap b")).sorted()
    == ["Missing: Socks", "Missing: Socks", "Missing: Socks × 2"]
}

test "the budget that's offered is enough, though sharing out again moves a donation" {
  tab = start_our_own("Ann, Bob, Cy")
  enter(tab, "Ann would rather not get", "cotton")
  open_gift_form(tab)
  add_gift(tab, "Cotton socks", "🧦 Socks", "0", "5")
  tab.click("We could buy more at this price")
  add_gift(tab, "Wool socks", "🧦 Socks", "2", "9")
  tab.click("Close")
  go_to(tab, "Bags")
  expect tab.texts(css(".verdict.warning button")) == ["Raise it to $5.00"]

  tab.click("Wool socks in Ann’s bag")
  tab.click("Make it spare")
  expect tab.count(css(".offer")) == 0
  expect tab.texts(css(".verdict.warning button")) == ["Raise it to $10.00"]

  tab.click("Raise it to $10.00")
  expect contents(tab, "Ann") == ["Wool socks $9.00"]
  for name in ["Bob", "Cy"] { expect contents(tab, name) == ["Cotton socks to buy $5.00"] }
  expect money_figures(tab)[0] == "To buy $10.00" and not tab.screen().contains("Raise it to")
}
