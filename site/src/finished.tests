// Changes that are made once the shopping is done, from the page.
import test_tabs { BrowserTab, css, open_tab, wait }
import ./visits {
  add_gifts, bag_values, contents, enter, go_to, listed, money_figures, on_table, shop_in_example,
  swap_socks,
}

with test_tabs

// It's tried with and without a tick on Ruth's bag, and ends on the Bags screen.
fn finished_example() -> BrowserTab {
  tab = shop_in_example()
  for name in ["Chamomile", "Slipper socks", "Sugar-free mints", "Lip balm"] {
    tab.click("Tick off {name}")
    wait(1s)
  }

  expect money_figures(tab) == ["Spent $22.00", "To buy $0.00", "Left over $28.00"]
  go_to(tab, "Bags")
  if each(false, true) { tab.click("Ruth’s bag is packed") }
  tab
}

// What each bag holds and has to buy, and whether it's ticked.
fn bags(tab: BrowserTab) -> List<(List<Text>, Bool)> {
  go_to(tab, "Bags")
  tab.texts(css(".bag h3"))
    .map(name => (contents(tab, name), tab.is_checked("{name}’s bag is packed")))
}

fn expect_books_change_nothing(tab: BrowserTab) {
  before = (bags(tab), money_figures(tab))
  go_to(tab, "Gifts")
  enter(tab, "Another kind", "Books")
  expect (bags(tab), money_figures(tab)) == before
  go_to(tab, "Gifts")
  tab.click("Remove Books")
  expect (bags(tab), money_figures(tab)) == before
}

test "an empty kind comes and goes without changing a finished plan" {
  expect_books_change_nothing(finished_example())
}

test "an empty kind comes and goes without changing the bags or the list after a swap" {
  tab = open_tab("/")
  swap_socks(tab)
  expect_books_change_nothing(tab)
}

test "a finished plan stays as it is when a gift can no longer be bought" {
  tab = finished_example()
  before = bags(tab)
  go_to(tab, "Gifts")
  tab.click("Change Note cards")
  tab.click("We could buy more at this price")
  tab.click("Save")
  expect bags(tab) == before and money_figures(tab)[1] == "To buy $0.00"
}

test "a gift that only a shop has changes just the list of a finished plan" {
  tab = finished_example()
  (before, things) = (bags(tab), on_table(tab))
  add_gifts(tab, [("Bookmark", "🎁 Other treats", "0", "0.50")])
  expect on_table(tab) == things
  expect listed(tab).map(row => row.starts_with("Bookmark") and row.ends_with(" 7 $0.50 $3.50"))
    == [true]
  go_to(tab, "Bags")
  expect bag_values(tab) == List.filled(8, Text("$23.50"))

  go_to(tab, "Gifts")
  tab.click("Change Bookmark")
  tab.click("Remove")
  expect bags(tab) == before and money_figures(tab)[1] == "To buy $0.00"
}

test "a new worth for a gift that only a shop has changes just the list of a finished plan" {
  tab = finished_example()
  things = on_table(tab)
  add_gifts(tab, [("Bookmark", "🎁 Other treats", "0", "0.50")])
  tab.click("Change Bookmark")
  enter(tab, "Worth each ($)", "1")
  expect on_table(tab) == things
  expect listed(tab) == ["Bookmark To even out For Mei, Harold, Amos 3 $1.00 $3.00"]
  expect money_figures(tab) == ["Spent $22.00", "To buy $3.00", "Left over $25.00"]
  go_to(tab, "Bags")
  expect bag_values(tab).sorted() == [Text("$23.00")] + List.filled(7, Text("$23.50"))
}
