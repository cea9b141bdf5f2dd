import test_tabs { BrowserTab, css, open_blank_tab, open_tab }
import ./helpers { cotton_socks, socks, tea_party, wool_socks }
import ./setup { Receipt, Setup }
import ./visits {
  add_gift, add_gifts, bag_values, contents, enter, go_to, guests, money_figures, open_gift_form,
  open_with, set_budget, start_our_own,
}

with test_tabs

test "the bags, the figures and the chart agree with a sum done by hand" {
  tab = open_with(tea_party())
  expect contents(tab, "Ann") == ["Earl Grey $4.00", "Wool socks $8.00"]
  expect contents(tab, "Bob") == [
    "Mint tea $3.00",
    "Peanut brittle $2.00",
    "Cotton socks to buy $5.00",
    "Peanut brittle to buy $2.00",
  ]
  expect bag_values(tab) == ["$12.00", "$12.00", "$12.00"]
  expect tab.texts(css(".overview h2")) == ["3 bags, each worth $12.00"]
  expect money_figures(tab) == ["To buy $14.00", "Left over $6.00"]
  expect tab.texts(css(".verdict")) == ["No essential is missing."]

  height = (
    tab.attribute(css(".column:nth-child(2) .on-hand"), "style"),
    tab.attribute(css(".column:nth-child(2) .to-buy"), "style"),
  )
  expect height == ("height: 41.6%;", "height: 58.3%;")
}

test "the chart has names under its columns for up to sixteen bags" {
  tab = start_our_own(guests(16).join("\n"))
  add_gifts(tab, [("Cocoa", "🍵 Tea", "17", "3")])
  go_to(tab, "Bags")
  expect tab.texts(css(".column span")) == guests(16)

  go_to(tab, "People")
  enter(tab, "Add names", "Ann")
  go_to(tab, "Bags")
  expect tab.count(css(".column")) == 17 and not tab.is_visible(css(".column span"))
  expect tab.texts(css(".overview h2")) == ["17 bags, each worth $3.00"]
}

test "a budget that's too small names what's missing, and what would be enough" {
  tab = open_with(tea_party())
  set_budget(tab, "9")
  expect money_figures(tab) == ["To buy $5.00", "Left over $4.00"]
  expect tab.texts(css(".gap")) == ["Missing: Socks The budget doesn’t stretch to it."]

  // Ann has Earl Grey and the bought socks, Bob has the wool ones, and Cy has all the brittle.
  expect bag_values(tab) == ["$9.00", "$11.00", "$7.00"]
  expect tab.texts(css(".overview h2")) == ["3 bags, from $7.00 to $11.00"]
  expect tab.has_text(css(".verdict"), "The budget leaves 1 essential missing.")

  tab.click("Raise it to $10.00")
  expect tab.count(css(".gap")) == 0 and tab.value("Budget") == "10.00"
}

test "an essential that can't be bought isn't blamed on the budget" {
  var party = tea_party()
  for id in [cotton_socks, wool_socks] { party.gifts[id].is_for_sale = false }
  tab = open_with(party)
  expect tab.texts(css(".verdict")) == ["There’s nothing suitable to buy for 2 missing essentials."]
}

test "a budget that isn't an amount changes nothing" {
  tab = open_with(tea_party())
  for typed in ["-5", "lots", "1.234", ""] {
    set_budget(tab, typed)
    expect money_figures(tab) == ["To buy $14.00", "Left over $6.00"]
  }
}

test "a budget may have a dollar sign, or commas" {
  (typed, left_over) = each(("$75", "$53.00"), ("1,000", "$978.00"))
  tab = open_tab("/")
  set_budget(tab, typed)
  expect money_figures(tab) == ["To buy $22.00", "Left over {left_over}"]
}

test "a budget that's refused says what to enter, until one is taken" {
  tab = open_tab("/")
  go_to(tab, each("Bags", "Shopping"))
  set_budget(tab, "abc")
  expect tab.texts(css(".budget [role=alert]"))
    == ["Enter the budget in dollars, such as 75 or 75.50, up to 999999.99."]
  expect tab.value("Budget") == "50.00" and tab.is_disabled("Undo")
  set_budget(tab, "60")
  expect tab.count(css(".budget [role=alert]")) == 0
}

fn refusals(tab: BrowserTab) -> Int { tab.count(css(".budget [role=alert]")) }

test "the two fields' refusals show together, the budget's first, and Enter takes away just one" {
  tab = open_tab("/")
  for field in ["Stop at", "Budget"] { enter(tab, field, "abc") }
  expect tab.texts(css(".budget [role=alert]")).map(text => Text(text.cut_text(" in dollars").0))
    == ["Enter the budget", "Enter what a bag should stop at"]
  tab.press("enter")
  expect refusals(tab) == 1 and tab.has_text(css(".budget [role=alert]"), "or leave it blank.")
}

test "Undo takes away the refusal of an amount to stop at" {
  tab = open_tab("/")
  for typed in ["22", "abc"] { enter(tab, "Stop at", typed) }
  expect refusals(tab) == 1
  tab.click("Undo")
  expect tab.value("Stop at") == "" and refusals(tab) == 0
}

test "Undo and Redo take away the refusal of a budget" {
  tab = open_tab("/")
  for typed in ["60", "abc"] { set_budget(tab, typed) }
  tab.click("Undo")
  expect tab.value("Budget") == "50.00" and refusals(tab) == 0
  set_budget(tab, "abc")
  expect refusals(tab) == 1
  tab.click("Redo")
  expect tab.value("Budget") == "60.00" and refusals(tab) == 0
}

// What may follow a refusal.
type Sequel = undo | undo_and_redo | other_window | other_field | tick | retyping | enter_again

test "a refusal goes when the plan changes in any way, or the amount is entered again" {
  set_time_limit(120s)
  (field, other) = each(("Budget", "Stop at"), ("Stop at", "Budget"))
  tab = open_with(tea_party())
  enter(tab, field, "30")
  for sequel in Sequel.all {
    // The last change isn't to this field, so taking it back leaves the amount as it is.
    tab.click("Ann’s bag is packed")
    enter(tab, field, "abc")
    expect refusals(tab) == 1
    match sequel {
      :undo => tab.click("Undo")
      :undo_and_redo => for button in ["Undo", "Redo"] { tab.click(button) }
      :other_window => enter(open_tab("/"), field, "31")
      :other_field => enter(tab, other, "40")
      :tick => tab.click("Bob’s bag is packed")
      :retyping => enter(tab, field, tab.value(field))
      :enter_again => tab.press("enter")
    }

    expect (sequel, refusals(tab)) == (sequel, 0)
  }
}

// What a budget comes to in a browser that's set to a language, with or without a dollar sign.
fn expect_read_as(language: Str, spellings: [(Str, Str)]) {
  sign = each("", "$", " $ ")
  tab = open_blank_tab()
  tab.set_language(language)
  tab.visit("/")
  for (typed, amount) in spellings {
    set_budget(tab, "42")
    set_budget(tab, "{sign}{typed}")
    expect (typed, tab.value("Budget")) == (typed, Text(amount))
  }
}

// The budget was 42 before each of these.
const refused = "42.00"

test "each way to write a budget in English is taken, and what's unclear isn't" {
  set_time_limit(120s)
  expect_read_as("en-US", [
    (" 75 ", "75.00"),
    ("+75.", "75.00"),
    (".5", "0.50"),
    ("0", "0.00"),
    ("007", "7.00"),
    ("1e2", "100.00"),
    ("1,234.5", "1234.50"),
    ("999,999.99", "999999.99"),
    ("1,00,000", "100000.00"),
    ("\u{ff17}\u{ff15}\u{ff0e}\u{ff15}", "75.50"),
    ("\u{667}\u{665}\u{66b}\u{665}", "75.50"),
    ("", refused),
    ("-5", refused),
    ("1,000,000", refused),
    ("7,50", refused),
    ("1,0000", refused),
    ("0,500", refused),
    ("1.000", refused),
    ("7 5", refused),
  ])
}

test "a budget may have a decimal comma where the browser's language does" {
  set_time_limit(120s)
  expect_read_as("de", [("7,5", "7.50"), ("7.5", "7.50"), ("1,000", refused), ("1.000", refused)])
}

test "a change can be undone and redone, and outlasts a reload" {
  tab = open_with(tea_party())
  expect tab.is_disabled("Undo")
  set_budget(tab, "12")
  tab.click("Undo")
  expect tab.value("Budget") == "20.00" and tab.is_disabled("Undo")
  tab.click("Redo")
  tab.reload()
  expect money_figures(tab) == ["To buy $12.00", "Left over $0.00"]
}

test "two tabs show the same plan, and one can't undo the other's work" {
  first = open_with(tea_party())
  second = open_tab("/")
  set_budget(first, "12")
  set_budget(second, "30")
  expect money_figures(first) == ["To buy $14.00", "Left over $16.00"]
  expect first.is_disabled("Undo")
}

test "what's missing is counted, and the budget that's offered covers what was spent" {
  var party = Setup { ..tea_party(), budget: 5 }
  party.add_receipt(Receipt { gift: cotton_socks, count: 1, paid: 5 })
  party.kinds[socks].per_bag = 2
  tab = open_with(party)

  // Six pairs are needed and two are on the table, so $20 is wanted on top of the $5.
  expect tab.texts(css(".verdict.warning"))
    == ["The budget leaves 4 essentials missing. Raise it to $25.00"]
  expect tab.texts(css(".gap b")).sorted()
    == ["Missing: Socks", "Missing: Socks", "Missing: Socks × 2"]
}

test "the budget that's offered is enough, though sharing out again moves a donation" {
  tab = start_our_own("Ann, Bob, Cy")
  enter(tab, "Ann would rather not get", "cotton")
  open_gift_form(tab)
  add_gift(tab, "Cotton socks", "🧦 Socks", "0", "5")
  tab.click("We could buy more at this price")
  add_gift(tab, "Wool socks", "🧦 Socks", "2", "9")
  tab.click("Close")
  go_to(tab, "Bags")
  expect tab.texts(css(".verdict.warning button")) == ["Raise it to $5.00"]

  tab.click("Wool socks in Ann’s bag")
  tab.click("Make it spare")
  expect tab.count(css(".offer")) == 0
  expect tab.texts(css(".verdict.warning button")) == ["Raise it to $10.00"]

  tab.click("Raise it to $10.00")
  expect contents(tab, "Ann") == ["Wool socks $9.00"]
  for name in ["Bob", "Cy"] { expect contents(tab, name) == ["Cotton socks to buy $5.00"] }
  expect money_figures(tab)[0] == "To buy $10.00" and not tab.screen().contains("Raise it to")
}
