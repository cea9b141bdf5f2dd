import test_tabs { css, open_tab, wait }
import ./example
import ./helpers { ann, cotton_socks, earl_grey, socks, tea_party }
import ./setup { Receipt, Setup }
import ./visits {
  add_gifts, contents, enter, go_to, money_figures, open_with, set_budget, start_our_own,
}

with test_tabs

test "a first visit shows the example's bags" {
  tab = open_tab("/")
  expect tab.texts(css(".bag h3"))
    == ["Ruth", "Walter", "Mei", "Harold", "Dolores", "Amos", "Pearl", "Ignacio"]
  expect tab.has_text(css(".bag", showing: "Dolores"), "No caffeine, wool")
}

test "the example's bags hold what they always have" {
  tab = open_tab("/")
  bags = tab.texts(css(".bag h3")).map(name => {
    contents(tab, name).map(row => Text(row.cut_text(" $").0)).join(", ")
  })

  expect bags == [
    "Chamomile, Wool socks, Crossword book, Shortbread, Lip balm to buy",
    "Earl Grey, Wool socks, Word search, Sugar-free mints, Lavender soap, Lip balm to buy",
    "Earl Grey, Slipper socks, Word search, Peanut brittle, Lavender soap, Note cards",
    "Slipper socks, Knitted scarf, Chamomile to buy, Sugar-free mints to buy",
    "Chamomile, Jigsaw, Peanut brittle, Slipper socks to buy",
    "Earl Grey, Slipper socks, Crossword book, Shortbread, Lavender soap",
    "Earl Grey, Wool socks, Crossword book, Shortbread",
    "Jigsaw, Peanut brittle, Chamomile to buy, Slipper socks to buy",
  ]
}

test "the README's first party comes out as it says" {
  tab = start_our_own("Ann, Bob, Cy")
  enter(tab, "Ann would rather not get", "nuts")
  go_to(tab, "Gifts")
  for kind in ["Puzzles", "Sweets"] { tab.click("Fewer {kind}") }
  add_gifts(tab, [
    ("Earl Grey", "🍵 Tea", "3", "4"),
    ("Wool socks", "🧦 Socks", "2", "6"),
    ("Peanut brittle", "🍬 Sweets", "2", "3"),
    ("Note cards", "🎁 Other treats", "0", "3"),
  ])
  go_to(tab, "Bags")
  set_budget(tab, "20")
  expect tab.texts(css(".overview h2")) == ["3 bags, each worth $13.00"]
  expect money_figures(tab) == ["To buy $9.00", "Left over $11.00"]
  expect ["Ann", "Bob", "Cy"].map(name => contents(tab, name)) == [
    ["Earl Grey $4.00", "Wool socks $6.00", "Note cards to buy $3.00"],
    ["Earl Grey $4.00", "Wool socks $6.00", "Peanut brittle $3.00"],
    ["Earl Grey $4.00", "Peanut brittle $3.00", "Wool socks to buy $6.00"],
  ]

  go_to(tab, "Shopping")
  for name in ["Wool socks", "Note cards"] {
    tab.click("Tick off {name}")
    wait(1s)
  }

  expect money_figures(tab) == ["Spent $9.00", "To buy $0.00", "Left over $11.00"]
}

test "every screen fits a phone, even with long names" {
  set_time_limit(120s)
  var party = tea_party()
  party.people[ann].name = "Wilhelmina Featherstonehaugh-Cholmondeley"
  party.gifts[cotton_socks].name = "Extraordinarily-comfortable-non-slip-bed-socks"
  tab = open_with(party)
  tab.resize(360, 740)
  for screen in Screen.all {
    go_to(tab, screen.label)
    expect not tab.overflows_horizontally(css("html"))
  }
}

test "no table is cut off at any width, even with long names and large figures" {
  set_time_limit(120s)
  var long = Setup { ..tea_party(), budget: 99_999 }
  long.people[ann].name = "Wilhelmina Featherstonehaugh-Cholmondeley"
  long.kinds[socks].name = "Socks, slippers and other warm things"
  long.gifts[cotton_socks].name = "Extraordinarilycomfortable non-slip bed socks"
  long.gifts[cotton_socks].value = 9_999.99
  long.add_receipt(Receipt { gift: earl_grey, count: 12, paid: 48 })

  var cut_off = List<Text>()
  for party in [example.winter_social(), long] {
    tab = open_with(party)
    for screen in ["Gifts", "Shopping"] {
      go_to(tab, screen)

      // Each width is just past a multiple of 32, which is where layouts change and have least
      // room.
      for width in 321..1600 by 32 {
        tab.resize(width, 800)
        if tab.overflows_horizontally(css(".data-table")) { cut_off.push("{screen} {width}") }
      }
    }

    tab.close()
  }

  expect cut_off == []
}

test "every screen can be drawn when nothing has been entered" {
  tab = open_with(Setup {})
  for screen in Screen.all {
    go_to(tab, screen.label)
    expect tab.count(css("h2")) > 0
  }
}

test "tapping and typing at random never breaks the page" {
  set_time_limit(120s)
  open_with(tea_party()).run_random_steps(120)
}

test "what's typed in any screen's field is still there after a look at the others" {
  (screen, field, typed) = each(
    ("People", "Add names", "Dee"),
    ("Gifts", "Another kind", "Books"),
    ("Bags", "Budget", "31.00"),
    ("Shopping", "Budget", "32.00"),
    ("Bags", "Stop at", "9.00"),
    ("Shopping", "Stop at", "10.00"),
    ("Print", "Occasion", "May Day"),
  )

  tab = open_with(tea_party())
  go_to(tab, screen)
  tab.type(field, typed)
  for other in Screen.all { go_to(tab, other.label) }
  go_to(tab, screen)
  expect tab.value(field) == typed
}
