import test_tabs { css, open_tab }
import ./helpers { tea_party }
import ./visits {
  add_gift, add_gifts, contents, enter, go_to, open_gift_form, open_tea_party, open_with, remarks,
}

with test_tabs

test "the table lists what was entered, and adds it up" {
  tab = open_tea_party("Gifts")
  expect tab.texts(css(".total")) == ["6 things donated, worth about $22.00."]
  expect tab.texts(css("tbody tr", showing: "Earl Grey"))
    == ["Earl Grey with caffeine 🎁 Tea 1 $4.00 Yes"]
}

test "several gifts can be added in a row, and what they contain is respected" {
  tab = open_tea_party("Gifts")
  open_gift_form(tab)
  tab.type("Contains", "sugar, Nuts,")
  add_gift(tab, "Fudge", "🎁 Sweets", "2", " $1.50")
  expect tab.value("Contains") == "" and tab.is_focused("What is it?")
  add_gift(tab, "Mint", "🎁 Sweets", "0", ".25")
  tab.click("Close")
  expect tab.texts(css(".total")) == ["8 things donated, worth about $25.00."]

  go_to(tab, "People")
  expect tab.is_visible("Won’t get: Peanut brittle, Fudge")
}

test "each mistake in the form is named, and nothing is added" {
  set_time_limit(120s)
  tab = open_tea_party("Gifts")
  open_gift_form(tab)
  for (name, kind, count, value, field) in [
    (" ", "🎁 Tea", "1", "2", "What is it?"),
    ("mint TEA", "🎁 Tea", "1", "2", "What is it?"),
    ("Cocoa", "Choose…", "1", "2", "Kind"),
    ("Cocoa", "🎁 Tea", "1.5", "2", "Number donated"),
    ("Cocoa", "🎁 Tea", "1000", "2", "Number donated"),
    ("Cocoa", "🎁 Tea", "1", "", "Worth each ($)"),
    ("Cocoa", "🎁 Tea", "1", "-2", "Worth each ($)"),
  ] {
    add_gift(tab, name, kind, count, value)
    expect tab.count(css("form .danger")) == 1 and tab.is_focused(field)
  }

  tab.press("escape")
  expect tab.is_disabled("Undo")
}

test "a change to a gift reaches the bags, unless it's canceled" {
  tab = open_tea_party("Gifts")
  tab.click("Change Wool socks")
  tab.type("Number donated", "9")
  tab.click("Cancel")
  tab.click("Change Wool socks")
  expect tab.value("Number donated") == "1" and tab.value("Worth each ($)") == "8.00"
  tab.type("Number donated", "3")
  tab.click("Save")
  go_to(tab, "Bags")
  expect ["Ann", "Bob", "Cy"].all(name => contents(tab, name).has("Wool socks $8.00"))
}

test "a declined gift stays declined when it's renamed, or removed and entered again" {
  var party = tea_party()
  party.people[helpers.ann].declines = [:gift(helpers.brittle)]
  tab = open_with(party)
  go_to(tab, "Gifts")
  tab.click("Change Peanut brittle")
  tab.type("What is it?", "Toffee")
  tab.click("Save")
  tab.click("Change Toffee")
  tab.click("Remove")
  add_gifts(tab, [("Fudge", "🎁 Sweets", "1", "1"), ("Toffee", "🎁 Sweets", "9", "1")])
  go_to(tab, "People")
  expect tab.is_visible("Won’t get: Toffee")
}

test "a declined gift with “and” in its name stays one thing after it's removed" {
  var party = tea_party()
  party.gifts[helpers.brittle].name = "Tea and biscuits"
  party.people[helpers.ann].declines = [:gift(helpers.brittle)]
  tab = open_with(party)
  go_to(tab, "Gifts")
  tab.click("Change Tea and biscuits")
  tab.click("Remove")
  go_to(tab, "People")
  enter(tab, "Ann would rather not get", "wool")
  expect remarks(tab, "Ann")
    == ["Won’t get: Wool socks", "No gift mentions “Tea and biscuits” so far."]
}

test "the pencils are whole in a window 1280 pixels wide" {
  tab = open_tab("/")
  tab.resize(1280, 800)
  go_to(tab, "Gifts")
  table = tab.bounding_box(css(".data-table"))
  pencils = tab.bounding_boxes(css("tbody button"))
  expect pencils.size == 14
  for pencil in pencils { expect pencil.x + pencil.width <= table.x + table.width }
}

test "a form that was left open doesn't erase the nuts that another tab has entered" {
  first = open_tea_party("Gifts")
  first.click("Change Wool socks")
  second = open_tab("/")
  go_to(second, "Gifts")
  second.click("Change Wool socks")
  enter(second, "Contains", "nuts")
  enter(first, "Worth each ($)", "9")
  go_to(second, "People")
  expect remarks(second, "Ann") == ["Won’t get: Wool socks, Peanut brittle"]
}

test "whatever one tab does to a gift outlasts a form that was left open in another" {
  set_time_limit(120s)
  first = open_tea_party("Gifts")
  first.click("Change Peanut brittle")
  second = open_tab("/")
  go_to(second, "Gifts")
  second.click("Change Peanut brittle")
  match each(0..7) {
    0 => second.type("What is it?", "Toffee")
    1 => second.type("Kind", "🎁 Tea")
    2 => second.type("Number donated", "7")
    3 => second.type("Worth each ($)", "7")
    4 => second.type("Contains", "sugar")
    5 => second.click("We could buy more at this price")
    else => {
      // The next gift to be added gets the removed one's id.
      second.click("Remove")
      open_gift_form(second)
      second.type("What is it?", "Fudge")
      second.type("Kind", "🎁 Sweets")
      second.type("Worth each ($)", "1")
    }
  }

  second.click(css("form .primary"))
  saved = second.stored(:local, "gift-bags")
  first.click(each("Save", "Remove"))
  expect second.stored(:local, "gift-bags") == saved
  expect first.has_text(css("form .danger"), "changed in another window")

  first.click("Cancel")
  first.click(css("tbody tr:last-child button"))
  enter(first, "What is it?", "Nougat")
  expect second.is_visible("Change Nougat")
}
