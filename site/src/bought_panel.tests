import test_tabs { BrowserTab, css, wait }
import ./helpers { brittle, mint_tea, tea_party }
import ./visits {
  bought, enter, go_to, listed, money_figures, on_table, open_with, payer_totals, record,
  shop_in_example, warnings,
}

with test_tabs

test "each purchase is listed, and a payer goes by their oldest one" {
  var party = tea_party()
  party.add_receipt(Receipt { gift: brittle, count: 2, paid: 3.25, payer: "joan" })
  party.add_receipt(Receipt { gift: mint_tea, count: 1, paid: 0, payer: "Al" })
  party.add_receipt(Receipt { gift: mint_tea, count: 1, paid: 2.10, payer: "Joan" })
  tab = open_with(party)
  go_to(tab, "Shopping")
  expect bought(tab) == [
    "Peanut brittle × 2 $3.25, paid by joan",
    "Mint tea $0.00, paid by Al",
    "Mint tea $2.10, paid by joan",
  ]
  expect payer_totals(tab) == ["joan $5.35", "Al $0.00"] and money_figures(tab)[0] == "Spent $5.35"

  tab.click("Peanut brittle wasn’t bought")
  expect payer_totals(tab) == ["Al $0.00", "Joan $2.10"] and money_figures(tab)[0] == "Spent $2.10"
}

fn correct(tab: BrowserTab, purchase: Str, field: Str, text: Str) {
  tab.click("Correct {purchase}")
  enter(tab, field, text)
}

test "a new amount works out the list again, and moves nothing" {
  tab = shop_in_example()
  others = listed(tab).filter(row => not row.starts_with("Slipper socks"))
  record(tab, "Slipper socks", "2", "40")
  expect warnings(tab) == ["Dropped from the list: Lip balm × 2 for Ruth, Walter."]
  expect money_figures(tab) == ["Spent $40.00", "To buy $9.00", "Left over $1.00"]
  things = on_table(tab)

  correct(tab, "Slipper socks", "Total paid ($)", "43")
  expect listed(tab) == ["Chamomile Essential For Harold 1 $3.50 $3.50", others[1]]
  expect money_figures(tab) == ["Spent $43.00", "To buy $5.50", "Left over $1.50"]
  expect on_table(tab) == things
  go_to(tab, "Bags")
  expect tab.texts(css(".gap b")) == ["Missing: Tea"]
  go_to(tab, "Shopping")

  correct(tab, "Slipper socks", "Total paid ($)", "55")
  expect money_figures(tab) == ["Spent $55.00", "To buy $0.00", "Overspent $5.00"]
  expect listed(tab) == [] and on_table(tab) == things

  correct(tab, "Slipper socks", "Total paid ($)", "10")
  expect money_figures(tab) == ["Spent $10.00", "To buy $12.00", "Left over $28.00"]
  expect listed(tab) == others and on_table(tab) == things
  tab.click("Undo")
  expect money_figures(tab)[0] == "Spent $55.00"
}

test "a new payer leaves the list alone, even one that could have more extras" {
  tab = shop_in_example()
  record(tab, "Note cards", "1", "4", payer: "Al")
  tab.click("Tick off Sugar-free mints")
  tab.click("Sold out of Chamomile")
  rows = listed(tab)
  correct(tab, "Note cards", "Who paid", "")
  expect payer_totals(tab) == ["Committee $6.00"] and listed(tab) == rows
  correct(tab, "Note cards", "Total paid ($)", "4.01")
  expect listed(tab) != rows
}

test "a correction is refused if it's no amount, or another window has changed the purchase" {
  (tab, other) = (shop_in_example(), shop_in_example())
  record(tab, "Chamomile", "1", "3")
  record(tab, "Chamomile", "1", "4")
  correct(tab, "Chamomile (purchase 2)", "Total paid ($)", "4.999")
  expect tab.has_text(css("form [role=alert]"), "Enter the total paid in dollars")

  if each(true, false) {
    correct(other, "Chamomile (purchase 2)", "Who paid", "Al")
  } else {
    other.click("Chamomile (purchase 2) wasn’t bought")
    record(other, "Jigsaw", "1", "4")
  }

  enter(tab, "Total paid ($)", "5")
  expect tab.has_text(css("form [role=alert]"), "changed in another window")
  tab.click("Cancel")
  expect money_figures(tab)[0] == "Spent $7.00"
}

test "an amount from an older plan that's too large to type needn't be, to correct its payer" {
  var party = tea_party()
  party.add_receipt(Receipt { gift: brittle, count: 200, paid: 1_999_998 })
  tab = open_with(party)
  go_to(tab, "Shopping")
  correct(tab, "Peanut brittle", "Who paid", "Joan")
  expect payer_totals(tab) == ["Joan $1,999,998.00"]
}

test "a purchase that cost nothing still keeps its gift from being removed" {
  tab = shop_in_example()
  record(tab, "Lip balm", "1", "0")
  expect money_figures(tab)[0] == "Spent $0.00"
  go_to(tab, "Gifts")
  tab.click("Change Lip balm")
  tab.click("Remove")
  expect tab.has_text(css("form .danger"), "so it stays")
}

test "a double click takes back one purchase, and not the next one too" {
  tab = shop_in_example()
  for paid in ["3", "4"] { record(tab, "Chamomile", "1", paid) }
  tab.double_click("Chamomile wasn’t bought")
  expect bought(tab) == ["Chamomile $4.00, paid by Committee"]
}

test "a budget that's refused doesn't move a purchase's buttons from under a press" {
  tab = shop_in_example()
  tab.resize(each(390, 1300), 900)
  tab.click("Tick off Chamomile")
  wait(5s)
  tab.type("Budget", "lots")
  tab.click("Correct Chamomile")
  expect tab.value("Total paid ($)") == "7.00"
}

test "long names and large amounts fit a phone" {
  tab = shop_in_example()
  tab.resize(360, 740)
  record(tab, "Sugar-free mints", "999", "999999.99", payer: "Featherstonehaugh".repeat(3))
  expect not tab.overflows_horizontally(css("html"))
  go_to(tab, "Print")
  tab.type("What to print", "Spending report")
  expect not tab.overflows_horizontally(css("html"))
}
