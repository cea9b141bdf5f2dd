import test_tabs { css, open_tab }

with test_tabs

test "a first visit shows the example's bags" {
  tab = open_tab("/")
  expect tab.texts(css(".bag h3"))
    == ["Ruth", "Walter", "Mei", "Harold", "Dolores", "Amos", "Pearl", "Ignacio"]
  expect tab.has_text(css(".bag", showing: "Dolores"), "No caffeine, wool")
}
