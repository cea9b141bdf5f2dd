import test_tabs { css }
import ./visits { enter, go_to, open_with, set_budget, tea_party }

with test_tabs

test "each slip lists its bag without prices, and the shopping list has its total" {
  tab = open_with(tea_party())
  go_to(tab, "Print")
  enter(tab, "Occasion", "May Day")
  expect tab.texts(css(".slip")) == [
    "Ann May Day Bag 1 of 3 Earl Grey Wool socks Please leave out: nuts",
    "Bob May Day Bag 2 of 3 Mint tea Peanut brittle Cotton socks (to buy) Peanut brittle (to buy) Please leave out: caffeine",
    "Cy May Day Bag 3 of 3 Mint tea Peanut brittle Cotton socks (to buy) Peanut brittle (to buy) Please leave out: caffeine",
  ]
  expect tab.texts(css(".shopping li")) == [
    "2 × Cotton socks $5.00 each · Essential $10.00",
    "2 × Peanut brittle $2.00 each · To even out $4.00",
  ]
  expect tab.texts(css(".shopping .total")) == ["Shopping total $14.00"]
}

test "the paper follows a change by hand, and says what's spare and what's missing" {
  tab = open_with(tea_party())
  set_budget(tab, "0")
  tab.click("Earl Grey in Ann’s bag")
  tab.click("Make it spare")
  go_to(tab, "Print")
  expect tab.texts(css(".shopping .note")) == ["The budget is $0.00.", "Spare: Earl Grey"]
  expect tab.has_text(css(".slip", showing: "Ann"), "Still missing: Tea")
}

test "either part can be printed alone, and the controls stay off the paper" {
  tab = open_with(tea_party())
  go_to(tab, "Print")
  tab.type("What to print", "Shopping list only")
  expect (tab.count(css(".shopping")), tab.count(css(".slip"))) == (1, 0)
  tab.type("What to print", "Packing slips only")
  expect (tab.count(css(".shopping")), tab.count(css(".slip"))) == (0, 3)

  expect tab.is_visible("Print these") and tab.is_visible("Undo")
  tab.set_printing(true)
  expect tab.is_visible("Bag 3 of 3")
    and not tab.is_visible("Print these")
    and not tab.is_visible("Undo")
}

test "after some of the shopping, the paper lists the rest and says what was spent" {
  tab = open_with(tea_party())
  go_to(tab, "Shopping")
  tab.click("Tick off Cotton socks")
  go_to(tab, "Print")
  expect tab.texts(css(".shopping .total")) == ["Shopping total $4.00"]
  expect tab.texts(css(".shopping .note"))
    == ["The budget is $20.00, and $10.00 has been spent already."]
}
