// "Stop at", from the page.
import test_tabs { BrowserTab, css, open_tab }
import ./helpers { tea_party }
import ./visits {
  add_gifts, bag_values, contents, enter, go_to, listed, money_figures, on_table, open_with, record,
  set_budget, start_our_own, stop_at, swap_socks,
}

with test_tabs

// Ann has the $12 scarf, and four Note cards at $3 are listed for each of Bob and Cy.
fn scarf_party() -> BrowserTab {
  tab = start_our_own("Ann, Bob, Cy")
  for name in ["Bob", "Cy"] { enter(tab, "{name} would rather not get", "scarf") }
  add_gifts(tab, [
    ("Scarf", "🎁 Other treats", "1", "12"),
    ("Note cards", "🎁 Other treats", "0", "3"),
  ])
  go_to(tab, "Bags")
  set_budget(tab, "50")
  expect tab.value("Stop at") == "" and money_figures(tab)[0] == "To buy $24.00"
  tab
}

// Such as "Mei: Over $23.50", for each bag that says so.
fn overs(tab: BrowserTab) -> List<Text> {
  tab.texts(css(".bag h3")).flat_map(name => {
    tab.texts(css("[aria-label=\"{name}’s bag\"] .over")).map(text => "{name}: {text}")
  })
}

test "after a swap, the list stops chasing the fullest bag until the field is cleared" {
  tab = open_tab("/")
  swap_socks(tab)
  expect tab.value("Stop at") == "" and money_figures(tab)[0] == "To buy $49.50"
  things = on_table(tab)
  go_to(tab, each("Bags", "Shopping"))
  stop_at(tab, "$23.50")
  expect money_figures(tab) == ["To buy $26.00", "Left over $24.00"] and on_table(tab) == things
  go_to(tab, "Bags")
  expect bag_values(tab)
    == ["$23.50", "$23.50", "$26.50", "$22.50", "$23.50", "$22.50", "$23.00", "$23.50"]
  expect overs(tab) == ["Mei: Over $23.50"]

  stop_at(tab, each("", " "))
  expect money_figures(tab)[0] == "To buy $49.50" and overs(tab) == []
}

test "that a bag is over isn't printed, from either screen" {
  tab = open_tab("/")
  swap_socks(tab)
  stop_at(tab, "23.50")
  expect tab.is_visible("Over $23.50")
  tab.set_printing(true)
  expect not tab.is_visible(css(".over"))
  tab.set_printing(false)
  go_to(tab, "Print")
  expect tab.screen().contains("Mei") and not tab.screen().contains("Over")
}

test "an amount above the fullest bag changes nothing, until a swap passes it" {
  tab = open_tab("/")
  names = tab.texts(css(".bag h3"))
  before = names.map(name => contents(tab, name))
  stop_at(tab, "25")
  expect names.map(name => contents(tab, name)) == before
  expect money_figures(tab)[0] == "To buy $22.00"
  swap_socks(tab)
  expect bag_values(tab)
    == ["$25.00", "$25.00", "$26.50", "$25.00", "$25.00", "$25.00", "$25.00", "$25.00"]
  expect money_figures(tab)[0] == "To buy $39.00"
}

test "a bag may reach the amount but not pass it, and a packed one keeps its tick" {
  tab = scarf_party()
  tab.click("Ann’s bag is packed")
  for (amount, worth, cost, over) in [
    ("9", "$9.00", "$18.00", "Ann: Over $9.00"),
    ("8.99", "$6.00", "$12.00", "Ann: Over $8.99"),
    ("100", "$12.00", "$24.00", ""),
    ("12", "$12.00", "$24.00", ""),
    ("0", "$0.00", "$0.00", "Ann: Over $0.00"),
  ] {
    stop_at(tab, amount)
    expect bag_values(tab) == ["$12.00", worth, worth] and money_figures(tab)[0] == "To buy {cost}"
    expect overs(tab).join("; ") == over
    expect contents(tab, "Ann") == ["Scarf $12.00"] and tab.is_checked("Ann’s bag is packed")
  }
}

test "the list keeps to both the amount and the budget" {
  tab = scarf_party()
  stop_at(tab, "9")
  set_budget(tab, "9")
  expect bag_values(tab)[1..].sorted() == ["$3.00", "$6.00"]
  expect money_figures(tab) == ["To buy $9.00", "Left over $0.00"]
  set_budget(tab, "50")
  expect money_figures(tab)[0] == "To buy $18.00"
}

test "a thing to buy that's moved stays pinned, even past the amount" {
  tab = scarf_party()
  stop_at(tab, "6")
  tab.click("Note cards to buy for Cy’s bag × 2")
  tab.click("Put it in Ann’s bag")
  expect contents(tab, "Ann") == ["Scarf $12.00", "Note cards to buy $3.00"]
  expect bag_values(tab) == ["$15.00", "$6.00", "$6.00"] and tab.count(css(".pin")) == 1
  expect money_figures(tab)[0] == "To buy $15.00"
}

test "what's on the table may pass the amount, and counts toward it" {
  tab = scarf_party()
  stop_at(tab, "6")
  go_to(tab, "Shopping")
  record(tab, "Note cards", "5", "10")
  expect listed(tab) == []
    and on_table(tab)
      == [["Scarf $12.00"], ["Note cards × 2 $6.00"], ["Note cards × 2 $6.00"], ["Note cards"]]

  go_to(tab, "Bags")
  tab.click("Note cards on the spare list")
  tab.click("Put it in Bob’s bag")
  expect bag_values(tab) == ["$12.00", "$9.00", "$6.00"] and money_figures(tab)[1] == "To buy $0.00"
  expect overs(tab) == ["Ann: Over $6.00", "Bob: Over $6.00"]

  stop_at(tab, "9")
  expect contents(tab, "Cy") == ["Note cards × 2 $6.00", "Note cards to buy $3.00"]
  expect money_figures(tab) == ["Spent $10.00", "To buy $3.00", "Left over $37.00"]
}

test "an amount is refused as a budget is, outlasts a reload, and is one step to undo" {
  tab = scarf_party()
  go_to(tab, each("Bags", "Shopping"))
  stop_at(tab, "9")
  for typed in ["abc", "-1", "4.999", "1000000", "$"] {
    stop_at(tab, typed)
    expect tab.has_text(css(".budget [role=alert]"), "up to 999999.99, or leave it blank.")
    expect tab.value("Stop at") == "9.00" and money_figures(tab)[0] == "To buy $18.00"
    stop_at(tab, "9")
    expect tab.count(css(".budget [role=alert]")) == 0
  }

  tab.reload()
  expect tab.value("Stop at") == "9.00" and money_figures(tab)[0] == "To buy $18.00"
  stop_at(tab, each("6", ""))
  tab.click("Undo")
  expect tab.value("Stop at") == "9.00" and money_figures(tab)[0] == "To buy $18.00"
  expect tab.is_disabled("Undo")
}

test "an essential is still listed past the amount, and the page says so" {
  tab = open_with(tea_party())
  stop_at(tab, "6")
  expect contents(tab, "Bob")
    == ["Mint tea $3.00", "Peanut brittle $2.00", "Cotton socks to buy $5.00"]
  expect overs(tab) == ["Ann: Over $6.00", "Bob: Over $6.00", "Cy: Over $6.00"]
  go_to(tab, "Shopping")
  expect tab.screen()
    .contains("Extras stop at $6.00 a bag, but a missing essential is still bought.")
}

test "entering the same amount again leaves the list as Sold out left it" {
  tab = open_with(tea_party())
  stop_at(tab, "14")
  tab.click("Peanut brittle in Bob’s bag")
  tab.click("Make it spare")
  go_to(tab, "Shopping")
  tab.click("Sold out of Peanut brittle")
  expect money_figures(tab)[0] == "To buy $10.00"
  stop_at(tab, "$14")
  expect money_figures(tab)[0] == "To buy $10.00"

  // Bob has $4 of room, and won't have Earl Grey, so a new list gives him Mint tea.
  stop_at(tab, "15")
  expect money_figures(tab)[0] == "To buy $13.00"
}

test "two windows share the amount, and neither loses the other's change" {
  first = open_with(tea_party())
  second = open_tab("/")
  second.type("Stop at", "10")
  set_budget(first, "30")
  second.press("enter")
  expect first.value("Stop at") == "10.00"
  expect money_figures(first) == ["To buy $10.00", "Left over $20.00"]
}
