import test_tabs { css, open_tab }
import ./helpers { tea_party }
import ./visits {
  bag_values, contents, go_to, listed, money_figures, on_table, open_tea_party, open_with, record,
  set_budget, shop_in_example, warnings,
}

with test_tabs

test "the list has the essentials first, and adds up" {
  tab = open_tea_party("Shopping")
  expect tab.texts(css("tbody tr")) == [
    "Cotton socks Essential For Bob, Cy 2 $5.00 $10.00 Tick off Record… Sold out",
    "Peanut brittle To even out For Bob, Cy 2 $2.00 $4.00 Tick off Record… Sold out",
  ]
  expect tab.texts(css(".total b")) == ["$14.00"]

  set_budget(tab, "4")
  expect tab.is_visible("There’s nothing on the shopping list.")
    and tab.is_visible("Raise it to $10.00")
}

test "what's ticked off goes into its bags, and counts as spent until it's taken back" {
  tab = open_tea_party("Shopping")
  tab.click("Tick off Cotton socks")
  expect money_figures(tab) == ["Spent $10.00", "To buy $4.00", "Left over $6.00"]
  expect tab.texts(css(".bought li"))
    == ["Cotton socks × 2 $10.00, paid by Committee Correct Not bought after all"]

  go_to(tab, "Bags")
  expect contents(tab, "Bob").has("Cotton socks $5.00")
  expect bag_values(tab) == ["$12.00", "$12.00", "$12.00"]
  set_budget(tab, "7")
  expect money_figures(tab) == ["Spent $10.00", "To buy $0.00", "Overspent $3.00"]

  set_budget(tab, "20")
  go_to(tab, "Shopping")
  tab.click("Cotton socks wasn’t bought")
  expect money_figures(tab) == ["To buy $14.00", "Left over $6.00"]
}

test "a new worth keeps what was bought, and what was spent" {
  tab = open_tea_party("Shopping")
  tab.click("Tick off Cotton socks")
  go_to(tab, "Gifts")
  tab.click("Change Cotton socks")
  expect tab.is_visible("2 bought so far. A new worth won’t change what was spent.")
  tab.type("Worth each ($)", "6")
  tab.click("Save")
  expect tab.count(css("td", text: "0 (+2 bought)")) == 1
  go_to(tab, "Shopping")
  expect money_figures(tab)[0] == "Spent $10.00"
}

test "a gift that was bought can be removed only once that's been taken back" {
  tab = open_tea_party("Shopping")
  tab.click("Tick off Cotton socks")
  go_to(tab, "Gifts")
  tab.click("Change Cotton socks")
  tab.click("Remove")
  expect tab.has_text(css("form .danger"), "Money has been spent on this, so it stays.")
  tab.click("Cancel")
  go_to(tab, "Shopping")
  expect money_figures(tab) == ["Spent $10.00", "To buy $4.00", "Left over $6.00"]

  tab.click("Cotton socks wasn’t bought")
  go_to(tab, "Gifts")
  tab.click("Change Cotton socks")
  tab.click("Remove")
  expect tab.is_visible("Removed the gift. Undo will bring it back.")
  expect tab.count(css("dialog")) == 0 and tab.count(css("tbody tr")) == 4
}

test "what one tab ticks off stays spent, whatever another does with a form that it had open" {
  shopper = open_with(tea_party())
  editor = open_tab("/")
  go_to(editor, "Gifts")
  editor.click("Change Cotton socks")
  editor.type("What is it?", "Bed socks")
  go_to(shopper, "Shopping")
  shopper.click("Tick off Cotton socks")
  editor.click(each("Save", "Remove"))
  expect money_figures(shopper) == ["Spent $10.00", "To buy $4.00", "Left over $6.00"]
}

test "a double click ticks off one row, and not the next one too" {
  tab = open_tea_party("Shopping")
  place = tab.bounding_box("Tick off Cotton socks")
  tab.double_click("Tick off Cotton socks")
  expect tab.bounding_box("Tick off Peanut brittle").overlaps(place)
  expect money_figures(tab) == ["Spent $10.00", "To buy $4.00", "Left over $6.00"]
}

test "when they only had one, the other gap gets the cheapest other gift that suits" {
  tab = shop_in_example()
  others = listed(tab)[1..].list()
  record(tab, "Chamomile", "1", "3")
  expect listed(tab) == ["Chamomile Essential For Ignacio 1 $3.50 $3.50"] + others
  expect money_figures(tab)[1] == "To buy $18.50" and warnings(tab) == []
  things = on_table(tab)
  expect things[3].has("Chamomile $3.50")

  tab.click("Sold out of Chamomile")
  expect listed(tab) == ["Earl Grey Essential For Ignacio 1 $4.50 $4.50"] + others
  expect warnings(tab) == ["Added to the list: Earl Grey for Ignacio."]
  expect money_figures(tab) == ["Spent $3.00", "To buy $19.50", "Left over $27.50"]
  expect on_table(tab) == things

  go_to(tab, "Gifts")
  tab.click("Change Chamomile")
  expect not tab.is_checked("We could buy more at this price")
  tab.click("Cancel")
  go_to(tab, "Shopping")
  tab.click("Undo")
  expect listed(tab) == ["Chamomile Essential For Ignacio 1 $3.50 $3.50"] + others
}

test "what's sold out leaves a gap if nothing else would do, and brings no extras" {
  tab = shop_in_example()
  rows = listed(tab)
  tab.click("Sold out of Lip balm")
  expect listed(tab) == rows[..3]
  tab.click("Sold out of Slipper socks")
  expect listed(tab) == [rows[0], rows[2]] and warnings(tab) == []
  expect tab.texts(css(".verdict")) == ["There’s nothing suitable to buy for 2 missing essentials."]
}

test "a dearer gift in place of one that's sold out may cost an extra" {
  tab = shop_in_example()
  set_budget(tab, "22.50")
  tab.click("Sold out of Chamomile")
  expect warnings(tab) == [
    "Added to the list: Earl Grey × 2 for Harold, Ignacio. Dropped from the list: Lip balm for Walter.",
  ]
  expect money_figures(tab) == ["To buy $22.50", "Left over $0.00"]
}
