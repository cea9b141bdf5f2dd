// How well the bags match, from the page.
import test_tabs { BrowserTab, css }
import ./setup { Money }
import ./visits {
  add_gift, bag_values, contents, enter, go_to, money_figures, set_budget, start_our_own,
}

with test_tabs

fn names(count: Int) -> List<Text> { List.filled_by(count, at => "Guest {at + 1}") }

// Each is a name, a kind, a count and a worth. This ends on the Bags screen.
fn add_gifts(tab: BrowserTab, gifts: [(Text, Text, Text, Text)]) {
  go_to(tab, "Gifts")
  tab.click("Add gifts")
  for (name, kind, count, worth) in gifts { add_gift(tab, name, kind, count, worth) }
  tab.click("Close")
  go_to(tab, "Bags")
}

fn values(tab: BrowserTab) -> List<Money> {
  bag_values(tab)
    .map(text => Money.read(text[1..]) else panic("a bag's value is in dollars"))
    .sorted()
}

test "eighty bags that can match exactly do, and nothing is bought for them" {
  set_time_limit(120s)
  tab = start_our_own(names(80).join("\n"))
  kinds: List<Text> = ["🍵 Tea", "🧦 Socks", "🧩 Puzzles", "🍬 Sweets"]
  add_gifts(tab, kinds.flat_map(kind => {
    name = kind.cut(' ').1 else kind
    [("Small {name}", kind, "40", "3"), ("Large {name}", kind, "40", "9")]
  }))

  expect tab.texts(css(".overview h2")) == ["80 bags, each worth $24.00"]
  expect tab.texts(css(".verdict")) == ["No essential is missing."]
  set_budget(tab, "500")
  expect money_figures(tab) == ["To buy $0.00", "Left over $500.00"]
}

test "someone who declines sweets is made up with tea bags, however many that takes" {
  set_time_limit(120s)
  tab = start_our_own((["Walter"] + names(7)).join(", "))
  enter(tab, "Walter would rather not get", "sweets")
  add_gifts(tab, [("Tea bag", "🍵 Tea", "200", "0.25"), ("Toffee", "🍬 Sweets", "400", "0.20")])
  expect values(tab)[7] - values(tab)[0] <= 1
  expect contents(tab, "Walter").map(row => Text(row.cut_text(" ×").0)) == ["Tea bag"]
  for name in names(7) {
    expect contents(tab, name).map(row => Text(row.cut_text(" ×").0)) == ["Tea bag", "Toffee"]
  }

  expect tab.count(css(".spare .name")) == 0
}

test "two people with two hundred cheap things come within a dollar" {
  tab = start_our_own("Ann, Bob")
  enter(tab, "Ann would rather not get", "sweets")
  add_gifts(tab, [("Tea bag", "🍵 Tea", "100", "0.25"), ("Toffee", "🍬 Sweets", "100", "0.20")])
  expect values(tab).map(value => 22 <= value <= 23) == [true, true]
}
