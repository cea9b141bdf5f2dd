import test_tabs { css, open_tab }
import ./visits { bag_values, contents, go_to, money_figures, open_with, set_budget, tea_party }

with test_tabs

test "the list has the essentials first, and adds up" {
  tab = open_with(tea_party())
  go_to(tab, "Shopping")
  expect tab.texts(css("tbody tr")) == [
    "Cotton socks Essential For Bob, Cy 2 $5.00 $10.00 Tick off Record…",
    "Peanut brittle To even out For Bob, Cy 2 $2.00 $4.00 Tick off Record…",
  ]
  expect tab.texts(css(".total b")) == ["$14.00"]

  set_budget(tab, "4")
  expect tab.is_visible("There’s nothing on the shopping list.")
    and tab.is_visible("Raise it to $10.00")
}

test "what's ticked off goes into its bags, and counts as spent until it's taken back" {
  tab = open_with(tea_party())
  go_to(tab, "Shopping")
  tab.click("Tick off Cotton socks")
  expect money_figures(tab) == ["Spent $10.00", "To buy $4.00", "Left over $6.00"]
  expect tab.texts(css(".bought li"))
    == ["Cotton socks × 2 $10.00, paid by Committee Not bought after all"]

  go_to(tab, "Bags")
  expect contents(tab, "Bob").has("Cotton socks $5.00")
  expect bag_values(tab) == ["$12.00", "$12.00", "$12.00"]
  set_budget(tab, "7")
  expect money_figures(tab) == ["Spent $10.00", "To buy $0.00", "Overspent $3.00"]

  set_budget(tab, "20")
  go_to(tab, "Shopping")
  tab.click("Cotton socks wasn’t bought")
  expect money_figures(tab) == ["To buy $14.00", "Left over $6.00"]
}

test "a new worth keeps what was bought, and what was spent" {
  tab = open_with(tea_party())
  go_to(tab, "Shopping")
  tab.click("Tick off Cotton socks")
  go_to(tab, "Gifts")
  tab.click("Change Cotton socks")
  expect tab.is_visible("2 bought so far. A new worth won’t change what was spent.")
  tab.type("Worth each ($)", "6")
  tab.click("Save")
  expect tab.count(css("td", text: "0 (+2 bought)")) == 1
  go_to(tab, "Shopping")
  expect money_figures(tab)[0] == "Spent $10.00"
}

test "a gift that was bought can be removed only once that's been taken back" {
  tab = open_with(tea_party())
  go_to(tab, "Shopping")
  tab.click("Tick off Cotton socks")
  go_to(tab, "Gifts")
  tab.click("Change Cotton socks")
  tab.click("Remove")
  expect tab.has_text(css("form .danger"), "Money has been spent on this, so it stays.")
  tab.click("Cancel")
  go_to(tab, "Shopping")
  expect money_figures(tab) == ["Spent $10.00", "To buy $4.00", "Left over $6.00"]

  tab.click("Cotton socks wasn’t bought")
  go_to(tab, "Gifts")
  tab.click("Change Cotton socks")
  tab.click("Remove")
  expect tab.is_visible("Removed the gift. Undo will bring it back.")
  expect tab.count(css("dialog")) == 0 and tab.count(css("tbody tr")) == 4
}

test "what one tab ticks off stays spent, whatever another does with a form that it had open" {
  shopper = open_with(tea_party())
  editor = open_tab("/")
  go_to(editor, "Gifts")
  editor.click("Change Cotton socks")
  editor.type("What is it?", "Bed socks")
  go_to(shopper, "Shopping")
  shopper.click("Tick off Cotton socks")
  editor.click(each("Save", "Remove"))
  expect money_figures(shopper) == ["Spent $10.00", "To buy $4.00", "Left over $6.00"]
}

test "a double click ticks off one row, and not the next one too" {
  tab = open_with(tea_party())
  go_to(tab, "Shopping")
  place = tab.bounding_box("Tick off Cotton socks")
  tab.double_click("Tick off Cotton socks")
  expect tab.bounding_box("Tick off Peanut brittle").overlaps(place)
  expect money_figures(tab) == ["Spent $10.00", "To buy $4.00", "Left over $6.00"]
}
