import test_tabs { BrowserTab, css, open_tab }
import ./helpers { tea_party }
import ./visits {
  bought, choose, enter, go_to, money_figures, on_table, open_file, open_tea_party, open_with,
  payer_totals, record, set_budget, shop_in_example,
}

with test_tabs

test "each slip lists its bag without prices, and the shopping list has its total" {
  tab = open_tea_party("Print")
  enter(tab, "Occasion", "May Day")
  expect tab.texts(css(".slip")) == [
    "Ann May Day Bag 1 of 3 Earl Grey Wool socks Please leave out: nuts",
    "Bob May Day Bag 2 of 3 Mint tea Peanut brittle Cotton socks (to buy) Peanut brittle (to buy) Please leave out: caffeine",
    "Cy May Day Bag 3 of 3 Mint tea Peanut brittle Cotton socks (to buy) Peanut brittle (to buy) Please leave out: caffeine",
  ]
  expect tab.texts(css(".shopping li")) == [
    "2 × Cotton socks $5.00 each · Essential $10.00",
    "2 × Peanut brittle $2.00 each · To even out $4.00",
  ]
  expect tab.texts(css(".shopping .total")) == ["Shopping total $14.00"]
}

test "the paper follows a change by hand, and says what's spare and what's missing" {
  tab = open_with(tea_party())
  set_budget(tab, "0")
  tab.click("Earl Grey in Ann’s bag")
  tab.click("Make it spare")
  go_to(tab, "Print")
  expect tab.texts(css(".shopping .note")) == ["The budget is $0.00.", "Spare: Earl Grey"]
  expect tab.has_text(css(".slip", showing: "Ann"), "Still missing: Tea")
}

test "either part can be printed alone, and the controls stay off the paper" {
  tab = open_tea_party("Print")
  expect tab.count(css(".sheet")) == 4
  tab.type("What to print", "Shopping list only")
  expect (tab.count(css(".shopping")), tab.count(css(".slip"))) == (1, 0)
  tab.type("What to print", "Packing slips only")
  expect (tab.count(css(".shopping")), tab.count(css(".slip"))) == (0, 3)

  expect tab.is_visible("Print these") and tab.is_visible("Undo")
  tab.set_printing(true)
  expect tab.is_visible("Bag 3 of 3")
    and not tab.is_visible("Print these")
    and not tab.is_visible("Undo")
}

test "after some of the shopping, the paper lists the rest and says what was spent" {
  tab = open_tea_party("Shopping")
  tab.click("Tick off Cotton socks")
  go_to(tab, "Print")
  expect tab.texts(css(".shopping .total")) == ["Shopping total $4.00"]
  expect tab.texts(css(".shopping .note"))
    == ["The budget is $20.00, and $10.00 has been spent already."]
}

fn report(tab: BrowserTab) -> List<Text> {
  go_to(tab, "Print")
  tab.type("What to print", "Spending report")
  expect tab.count(css(".sheet")) == 1
  tab.texts(css(".report header p, .report li"))
}

// The example, after four purchases by three payers.
fn shopped() -> BrowserTab {
  tab = shop_in_example()
  record(tab, "Slipper socks", "2", "12.98", payer: "Joan")
  record(tab, "Chamomile", "1", "3.75", payer: "Al")
  record(tab, "Chamomile", "1", "3", payer: " joan ")
  tab.click("Tick off Sugar-free mints")
  tab
}

test "the treasurer's figures are the same after a reload, and in a saved copy" {
  tab = shopped()
  other = open_tab("/", browser: "library")
  choose(tab, "Save a copy as a file")
  open_file(other, tab.downloads()[0].body)
  if each(false, true) { tab.reload() }

  for window in [tab, other] {
    go_to(window, "Shopping")
    expect payer_totals(window) == ["Joan $15.98", "Al $3.75", "Committee $2.00"]
    expect report(window) == [
      "Winter Social",
      "2 × Slipper socks Paid by Joan $12.98",
      "1 × Chamomile Paid by Al $3.75",
      "1 × Chamomile Paid by Joan $3.00",
      "1 × Sugar-free mints Paid by Committee $2.00",
      "Joan $15.98",
      "Al $3.75",
      "Committee $2.00",
      "Spent $21.73",
      "Budget $50.00",
      "Unspent $28.27",
    ]
  }
}

test "a purchase that wasn't made leaves the figures, and Undo puts it back in its place" {
  tab = shopped()
  (things, purchases) = (on_table(tab), bought(tab))
  expect purchases[1] == "Chamomile $3.75, paid by Al"
  tab.click("Chamomile wasn’t bought")
  expect money_figures(tab)[0] == "Spent $17.98"
  expect payer_totals(tab) == ["Joan $15.98", "Committee $2.00"]
  expect on_table(tab).sum(rows => rows.count(row => row.starts_with("Chamomile"))) == 3

  tab.click("Undo")
  expect (on_table(tab), bought(tab)) == (things, purchases)
}

test "the report says if nothing was bought, or too much, and is all that's on the paper" {
  tab = open_with(tea_party())
  expect report(tab) == ["Tea Party", "Spent $0.00", "Budget $20.00", "Unspent $20.00"]
  expect tab.is_visible("Nothing has been bought yet.")

  go_to(tab, "Shopping")
  record(tab, "Wool socks", "1", "20.01")
  expect report(tab)[3..] == ["Spent $20.01", "Budget $20.00", "Overspent $0.01"]
  tab.set_printing(true)
  expect tab.is_visible("Overspent") and not tab.is_visible("Print these")
}
