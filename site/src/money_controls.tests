import test_tabs { BrowserTab, css, open_blank_tab, open_tab }
import ./helpers { tea_party }
import ./visits { enter, go_to, money_figures, open_with, set_budget }

with test_tabs

test "a budget that isn't an amount changes nothing" {
  tab = open_with(tea_party())
  for typed in ["-5", "lots", "1.234", ""] {
    set_budget(tab, typed)
    expect money_figures(tab) == ["To buy $14.00", "Left over $6.00"]
  }
}

test "a budget may have a dollar sign, or commas" {
  (typed, left_over) = each(("$75", "$53.00"), ("1,000", "$978.00"))
  tab = open_tab("/")
  set_budget(tab, typed)
  expect money_figures(tab) == ["To buy $22.00", "Left over {left_over}"]
}

test "a budget that's refused says what to enter, until one is taken" {
  tab = open_tab("/")
  go_to(tab, each("Bags", "Shopping"))
  set_budget(tab, "abc")
  expect tab.texts(css(".budget [role=alert]"))
    == ["Enter the budget in dollars, such as 75 or 75.50, up to 999999.99."]
  expect tab.value("Budget") == "50.00" and tab.is_disabled("Undo")
  set_budget(tab, "60")
  expect tab.count(css(".budget [role=alert]")) == 0
}

fn refusals(tab: BrowserTab) -> Int { tab.count(css(".budget [role=alert]")) }

test "the two fields' refusals show together, the budget's first, and Enter takes away just one" {
  tab = open_tab("/")
  for field in ["Stop at", "Budget"] { enter(tab, field, "abc") }
  expect tab.texts(css(".budget [role=alert]")).map(text => Text(text.cut_text(" in dollars").0))
    == ["Enter the budget", "Enter what a bag should stop at"]
  tab.press("enter")
  expect refusals(tab) == 1 and tab.has_text(css(".budget [role=alert]"), "or leave it blank.")
}

test "Undo takes away the refusal of an amount to stop at" {
  tab = open_tab("/")
  for typed in ["22", "abc"] { enter(tab, "Stop at", typed) }
  expect refusals(tab) == 1
  tab.click("Undo")
  expect tab.value("Stop at") == "" and refusals(tab) == 0
}

test "Undo and Redo take away the refusal of a budget" {
  tab = open_tab("/")
  for typed in ["60", "abc"] { set_budget(tab, typed) }
  tab.click("Undo")
  expect tab.value("Budget") == "50.00" and refusals(tab) == 0
  set_budget(tab, "abc")
  expect refusals(tab) == 1
  tab.click("Redo")
  expect tab.value("Budget") == "60.00" and refusals(tab) == 0
}

// What may follow a refusal.
type Sequel = undo | undo_and_redo | other_window | other_field | tick | retyping | enter_again

test "a refusal goes when the plan changes in any way, or the amount is entered again" {
  set_time_limit(120s)
  (field, other) = each(("Budget", "Stop at"), ("Stop at", "Budget"))
  tab = open_with(tea_party())
  enter(tab, field, "30")
  for sequel in Sequel.all {
    // The last change isn't to this field, so taking it back leaves the amount as it is.
    tab.click("Ann’s bag is packed")
    enter(tab, field, "abc")
    expect refusals(tab) == 1
    match sequel {
      :undo => tab.click("Undo")
      :undo_and_redo => for button in ["Undo", "Redo"] { tab.click(button) }
      :other_window => enter(open_tab("/"), field, "31")
      :other_field => enter(tab, other, "40")
      :tick => tab.click("Bob’s bag is packed")
      :retyping => enter(tab, field, tab.value(field))
      :enter_again => tab.press("enter")
    }

    expect (sequel, refusals(tab)) == (sequel, 0)
  }
}

// What a budget comes to in a browser that's set to a language, with or without a dollar sign.
fn expect_read_as(language: Str, spellings: [(Str, Str)]) {
  sign = each("", "$", " $ ")
  tab = open_blank_tab()
  tab.set_language(language)
  tab.visit("/")
  for (typed, amount) in spellings {
    set_budget(tab, "42")
    set_budget(tab, "{sign}{typed}")
    expect (typed, tab.value("Budget")) == (typed, Text(amount))
  }
}

// The budget was 42 before each of these.
const refused = "42.00"

test "each way to write a budget in English is taken, and what's unclear isn't" {
  set_time_limit(120s)
  expect_read_as("en-US", [
    (" 75 ", "75.00"),
    ("+75.", "75.00"),
    (".5", "0.50"),
    ("0", "0.00"),
    ("007", "7.00"),
    ("1e2", "100.00"),
    ("1,234.5", "1234.50"),
    ("999,999.99", "999999.99"),
    ("1,00,000", "100000.00"),
    ("\u{ff17}\u{ff15}\u{ff0e}\u{ff15}", "75.50"),
    ("\u{667}\u{665}\u{66b}\u{665}", "75.50"),
    ("", refused),
    ("-5", refused),
    ("1,000,000", refused),
    ("7,50", refused),
    ("1,0000", refused),
    ("0,500", refused),
    ("1.000", refused),
    ("7 5", refused),
  ])
}

test "a budget may have a decimal comma where the browser's language does" {
  set_time_limit(120s)
  expect_read_as("de", [("7,5", "7.50"), ("7.5", "7.50"), ("1,000", refused), ("1.000", refused)])
}
