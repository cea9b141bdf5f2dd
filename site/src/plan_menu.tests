import test_tabs { BrowserTab, css, open_tab, role }
import ./visits {
  bag_values, contents, enter, go_to, money_figures, open_with, set_budget, tea_party,
}

with test_tabs

fn choose(tab: BrowserTab, item: Str) {
  tab.click("Plan")
  tab.click(role(:menuitem, item))
}

test "a committee goes from the example to its own bags" {
  tab = open_tab("/")
  tab.click("Start our own")
  expect not tab.is_visible("Start our own")
  go_to(tab, "Bags")
  tab.click("Add people")
  enter(tab, "Add names", "Ida, Joe")
  go_to(tab, "Bags")
  tab.click("Enter the gifts")
  tab.click("Add gifts")
  tab.type("What is it?", "Rooibos")
  tab.type("Kind", "🍵 Tea")
  enter(tab, "Worth each ($)", "3")
  tab.click("Close")
  go_to(tab, "Bags")
  tab.click("Raise it to $3.00")
  expect contents(tab, "Ida") == ["Rooibos $3.00"]
    and contents(tab, "Joe") == ["Rooibos to buy $3.00"]
}

test "a plan isn't replaced without asking, and can be brought back" {
  tab = open_with(tea_party())
  choose(tab, "Show the example")
  tab.click("Cancel")
  expect bag_values(tab).size == 3
  choose(tab, "Start a new plan")
  tab.click(role(:button, "Start a new plan"))
  expect tab.is_visible("Nobody is on the list yet.")
  tab.click("Undo")
  expect tab.value("Name of Cy") == "Cy"
}

test "a saved copy opens on another computer, with its swaps" {
  tab = open_with(tea_party())
  tab.click("Wool socks in Ann’s bag")
  tab.click("Put it in Cy’s bag")
  choose(tab, "Save a copy as a file")
  file = tab.downloads()[0]
  expect file.name == "Tea Party gift bags.json"

  other = open_tab("/", browser: "library")
  other.add_file("plan.json", "application/json", file.body)
  choose(other, "Open a saved copy")
  other.type(css("input[type=file]"), "plan.json")
  expect ["Ann", "Bob", "Cy"].all(name => contents(other, name) == contents(tab, name))
  expect other.count(css(".pin")) == 1 and other.count(css("dialog")) == 0
}

test "the wrong file changes nothing" {
  tab = open_with(tea_party())
  choose(tab, "Open a saved copy")
  no_kind = `{"setup":{"gifts":[[1,{"name":"Tea","kind":7,"value":1}]]},"layout":{}}`
  for at, text in ["hello", "\{}", no_kind] {
    tab.add_file("{at}.json", "application/json", text.bytes)
    tab.type(css("input[type=file]"), "{at}.json")
    expect tab.is_visible("That file isn’t a plan that was saved from this page.")
  }

  tab.click("Cancel")
  expect bag_values(tab) == ["$12.00", "$12.00", "$12.00"]
}

test "a saved plan that's damaged is reported" {
  tab = open_tab("/")
  tab.store(:local, "gift-bags", "\{")
  tab.reload()
  expect tab.has_text(css(".notice"), "couldn’t be read")
}

test "the page goes on working when the browser can't save" {
  tab = open_with(tea_party())
  tab.set_storage_full(true)
  set_budget(tab, "12")
  tab.click("Bob’s bag is packed")
  expect money_figures(tab)[0] == "To buy $12.00" and tab.is_checked("Bob’s bag is packed")
  expect tab.screen().contains("save")
}
