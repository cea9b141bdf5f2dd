// How well the bags match, from the page.
import test_tabs { BrowserTab, css }
import ./setup { Money }
import ./visits {
  add_gifts, bag_values, contents, enter, go_to, guests, listed, money_figures, set_budget,
  start_our_own, stop_at,
}

with test_tabs

fn values(tab: BrowserTab) -> List<Money> {
  bag_values(tab)
    .map(text => Money.read(text[1..]) else panic("a bag's value is in dollars"))
    .sorted()
}

test "eighty bags that can match exactly do, and nothing is bought for them" {
  set_time_limit(120s)
  tab = start_our_own(guests(80).join("\n"))
  kinds: List<Text> = ["🍵 Tea", "🧦 Socks", "🧩 Puzzles", "🍬 Sweets"]
  add_gifts(tab, kinds.flat_map(kind => {
    name = kind.cut(' ').1 else kind
    [("Small {name}", kind, "40", "3"), ("Large {name}", kind, "40", "9")]
  }))

  go_to(tab, "Bags")
  expect tab.texts(css(".overview h2")) == ["80 bags, each worth $24.00"]
  expect tab.texts(css(".verdict")) == ["No essential is missing."]
  set_budget(tab, "500")
  expect money_figures(tab) == ["To buy $0.00", "Left over $500.00"]
}

test "someone who declines sweets is made up with tea bags, however many that takes" {
  set_time_limit(120s)
  tab = start_our_own((["Walter"] + guests(7)).join(", "))
  enter(tab, "Walter would rather not get", "sweets")
  add_gifts(tab, [("Tea bag", "🍵 Tea", "200", "0.25"), ("Toffee", "🍬 Sweets", "400", "0.20")])
  go_to(tab, "Bags")
  expect values(tab)[7] - values(tab)[0] <= 1
  expect contents(tab, "Walter").map(row => Text(row.cut_text(" ×").0)) == ["Tea bag"]
  for name in guests(7) {
    expect contents(tab, name).map(row => Text(row.cut_text(" ×").0)) == ["Tea bag", "Toffee"]
  }

  expect tab.count(css(".spare .name")) == 0
}

test "two people with two hundred cheap things come within a dollar" {
  tab = start_our_own("Ann, Bob")
  enter(tab, "Ann would rather not get", "sweets")
  add_gifts(tab, [("Tea bag", "🍵 Tea", "100", "0.25"), ("Toffee", "🍬 Sweets", "100", "0.20")])
  go_to(tab, "Bags")
  expect values(tab).map(value => 22 <= value <= 23) == [true, true]
}

// Ann has two pairs of socks at $9, and Bob has one.
fn socks_and_bookmarks() -> BrowserTab {
  tab = start_our_own("Ann, Bob")
  add_gifts(tab, [("Wool socks", "🧦 Socks", "3", "9")])
  go_to(tab, "Bags")
  set_budget(tab, "100")
  add_gifts(tab, [("Bookmark", "🎁 Other treats", "0", "0.50")])
  go_to(tab, "Bags")
  tab
}

test "a cheap gift for sale doesn't keep the list from closing a gap" {
  tab = socks_and_bookmarks()
  expect bag_values(tab) == ["$18.00", "$18.00"] and money_figures(tab)[0] == "To buy $9.00"
  expect contents(tab, "Bob") == ["Wool socks $9.00", "Wool socks to buy $9.00"]
}

test "the cheap gift is bought when the dear one would pass Stop at or the budget" {
  tab = socks_and_bookmarks()
  if each(true, false) { stop_at(tab, "15") } else { set_budget(tab, "5") }
  expect contents(tab, "Bob") == ["Wool socks $9.00", "Bookmark × 6 to buy $3.00"]
  expect money_figures(tab)[0] == "To buy $3.00"
}

test "three bags each get the socks that close their gap, and no bookmarks" {
  tab = start_our_own("Ann, Bob, Cy, Dee")
  add_gifts(tab, [
    ("Wool socks", "🧦 Socks", "5", "9"),
    ("Bookmark", "🎁 Other treats", "0", "0.25"),
  ])
  go_to(tab, "Bags")
  set_budget(tab, "100")
  expect bag_values(tab) == ["$18.00", "$18.00", "$18.00", "$18.00"]
  expect money_figures(tab) == ["To buy $27.00", "Left over $73.00"]
  go_to(tab, "Shopping")
  expect listed(tab) == ["Wool socks To even out For Bob, Cy, Dee 3 $9.00 $27.00"]
}
