import test_tabs { css, open_tab }
import ./helpers { tea_party }
import ./visits { contents, enter, go_to, open_tea_party, open_with, remarks, warnings }

with test_tabs

test "asking for more of a kind changes what's needed, and what's bought" {
  tab = open_tea_party("Gifts")
  expect tab.texts(css(".supply"))
    == ["3 on the table, 3 needed", "1 on the table, 3 needed", "2 on the table"]
  expect tab.is_disabled("Fewer Sweets")
  tab.click("More Tea")
  tab.click("Fewer Socks")
  expect tab.texts(css("output")) == ["2", "0", "0"]
  expect tab.texts(css(".supply"))
    == ["3 on the table, 6 needed", "1 on the table", "2 on the table"]

  go_to(tab, "Bags")
  expect contents(tab, "Ann").any(row => row.contains("to buy"))
  expect tab.is_visible("No essential is missing.")
}

test "a kind can be added once, and removed only while it has no gifts" {
  tab = open_tea_party("Gifts")
  for name in ["Books", "books ", " "] { enter(tab, "Another kind", name) }
  expect tab.count(css(".supply")) == 4
  expect tab.is_visible("Remove Books") and not tab.is_visible("Remove Tea")
  tab.click("Remove Books")
  expect tab.count(css(".supply")) == 3
}

test "a kind that was declined by name stays declined under a new name and picture" {
  var party = tea_party()
  party.people[helpers.ann].declines = [:word("sweets")]
  tab = open_with(party)
  go_to(tab, "Gifts")
  enter(tab, "Name of Sweets", "Candy")
  tab.type("Picture for Candy", "🍫")
  expect tab.count(css("td", text: "🍫 Candy")) == 1
  go_to(tab, "People")
  expect tab.is_visible("Won’t get: Peanut brittle")
}

test "a kind that was declined by part of its name stays declined under a new name" {
  var party = tea_party()
  party.kinds[helpers.sweets].name = "Nuts and seeds"
  party.gifts[helpers.brittle].name = "Almonds"
  tab = open_with(party)
  go_to(tab, "Gifts")
  enter(tab, "Name of Nuts and seeds", "Snacks")
  go_to(tab, "People")
  expect remarks(tab, "Ann").has("Won’t get: Almonds")
}

test "a kind's name is refused if it's blank, or like another's" {
  tab = open_tab("/")
  go_to(tab, "Gifts")
  for name in ["", "other-treats"] { enter(tab, "Another kind", name) }
  expect warnings(tab) == ["A kind needs a name.", "There’s already a kind called other-treats."]
}

test "a bag can be asked to hold nine of a kind, and no more" {
  tab = open_tab("/")
  go_to(tab, "Gifts")
  for _ in 0..8 { tab.click("More Tea") }
  expect tab.texts(css("output"))[0] == "9" and tab.is_disabled("More Tea")
  expect tab.texts(css(".supply"))[0] == "6 on the table, 72 needed"
  go_to(tab, "Bags")
  expect tab.texts(css(".verdict"))
    == ["The budget leaves 55 essentials missing. Raise it to $243.00"]
}
