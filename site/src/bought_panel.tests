import test_tabs
import ./helpers { brittle, mint_tea }
import ./setup { Receipt }
import ./visits { bought, go_to, money_figures, open_with, payer_totals, tea_party }

with test_tabs

test "each purchase is listed, and a payer goes by their oldest one" {
  var party = tea_party()
  party.add_receipt(Receipt { gift: brittle, count: 2, paid: 3.25, payer: "joan" })
  party.add_receipt(Receipt { gift: mint_tea, count: 1, paid: 0, payer: "Al" })
  party.add_receipt(Receipt { gift: mint_tea, count: 1, paid: 2.10, payer: "Joan" })
  tab = open_with(party)
  go_to(tab, "Shopping")
  expect bought(tab) == [
    "Peanut brittle × 2 $3.25, paid by joan",
    "Mint tea $0.00, paid by Al",
    "Mint tea $2.10, paid by joan",
  ]
  expect payer_totals(tab) == ["joan $5.35", "Al $0.00"] and money_figures(tab)[0] == "Spent $5.35"

  tab.click("Peanut brittle wasn’t bought")
  expect payer_totals(tab) == ["Al $0.00", "Joan $2.10"] and money_figures(tab)[0] == "Spent $2.10"
}
