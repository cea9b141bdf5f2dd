import test_tabs { BrowserTab, css, open_tab, role }
import ./helpers { tea_party }
import ./visits {
  add_gifts, contents, enter, go_to, open_tea_party, open_with, remarks, start_our_own,
}

with test_tabs

// The example, in which Mei now declines something.
fn open_with_mei_declining(entry: Str) -> BrowserTab {
  tab = open_tab("/")
  go_to(tab, "People")
  enter(tab, "Mei would rather not get", entry)
  tab
}

// The example, in which Shortbread now contains something else.
fn open_with_shortbread_of(ingredients: Str) -> BrowserTab {
  tab = open_tab("/")
  go_to(tab, "Gifts")
  tab.click("Change Shortbread")
  enter(tab, "Contains", ingredients)
  go_to(tab, "People")
  tab
}

fn bag_names(tab: BrowserTab) -> List<Text> {
  go_to(tab, "Bags")
  tab.texts(css(".bag h3"))
}

test "a pasted list adds everyone, apart from a name that's already there" {
  tab = open_tea_party("People")
  tab.click("Add")
  expect tab.is_visible("Type a name first.")
  enter(tab, "Add names", "Dee\nANN\n\nEd\ndee")
  expect tab.has_text(css("p.danger"), "Already on the list: ANN, dee.")
  expect tab.value("Add names") == "ANN\ndee"
  expect bag_names(tab) == ["Ann", "Bob", "Cy", "Dee", "Ed"]
}

test "a name can be corrected, but not to a blank or to someone else's" {
  tab = open_tea_party("People")
  for name in [" ", "bob"] {
    enter(tab, "Name of Ann", name)
    expect tab.value("Name of Ann") == "Ann"
  }

  enter(tab, "Name of Ann", " Anne ")
  expect bag_names(tab) == ["Anne", "Bob", "Cy"]
}

test "someone's gifts are shared out again when they're removed" {
  tab = open_tea_party("People")
  tab.click("Remove Ann")
  expect bag_names(tab) == ["Bob", "Cy"]
  expect tab.texts(css(".spare .name")) == ["Earl Grey"]
  tab.click("Undo")
  expect contents(tab, "Ann") == ["Earl Grey $4.00", "Wool socks $8.00"]
}

test "a word that's declined takes the gift out of the bag, even if it was pinned there" {
  tab = open_with(tea_party())
  tab.click("Wool socks in Ann’s bag")
  tab.click("Put it in Cy’s bag")
  go_to(tab, "People")
  enter(tab, "Cy would rather not get", "Wool")
  expect tab.is_visible("Won’t get: Earl Grey, Wool socks")

  // Enter keeps the word, which covers more than the one gift that the list offered.
  expect tab.count(css(".chip"), showing: "Wool") == 1
  expect tab.count(css(".chip"), showing: "Wool socks") == 0
  go_to(tab, "Bags")
  expect not contents(tab, "Cy").has("Wool socks $8.00") and tab.count(css(".pin")) == 0
}

test "a whole kind can be picked from the list, and is then not missed" {
  tab = open_tea_party("People")
  tab.type("Bob would rather not get", "sock")
  expect tab.texts(role(:option))
    == ["Anything with “sock”", "Socks (any)", "Wool socks", "Cotton socks"]
  tab.click(role(:option, "Socks (any)"))
  expect tab.is_visible("Won’t get: Earl Grey, Wool socks, Cotton socks")
  go_to(tab, "Bags")
  expect contents(tab, "Bob").all(row => not row.contains("socks"))
  expect tab.is_visible("No essential is missing.")
}

test "a word that's typed and left still counts, and one that matches nothing is pointed out" {
  tab = open_tea_party("People")
  enter(tab, "Ann would rather not get", "woool")
  expect tab.is_visible("No gift mentions “woool” so far.")
  tab.type("Ann would rather not get", "wool")
  go_to(tab, "Bags")
  expect not contents(tab, "Ann").has("Wool socks $8.00")
}

test "two things in one entry both stay out of the bag, and off its slip" {
  tab = open_tab("/")
  tab.click("Start our own")
  enter(tab, "Add names", "Ann, Bob")
  enter(tab, "Ann would rather not get", "nuts or wool")
  enter(tab, "Bob would rather not get", "wool")
  add_gifts(tab, [("Peanut brittle", "🍬 Sweets", "2", "4"), ("Wool socks", "🧦 Socks", "1", "9")])

  go_to(tab, "Bags")
  expect contents(tab, "Ann") == [] and contents(tab, "Bob") == ["Peanut brittle × 2 $8.00"]
  expect tab.texts(css(".spare .name")) == ["Wool socks"]
  go_to(tab, "Print")
  expect tab.texts(css(".slip li")) == ["Peanut brittle × 2"]
  expect tab.has_text(css(".slip", showing: "Ann"), "Please leave out: nuts or wool")
}

test "“and”, & and / separate things too, and each may begin with “no”" {
  tab = open_with_mei_declining(
    each("nuts and caffeine", "nuts & caffeine", "nuts/caffeine", "No nuts and no caffeine")
  )
  expect remarks(tab, "Mei") == ["Won’t get: Earl Grey, Peanut brittle"]
}

test "two kinds that are named in one entry are both declined, and neither is missed" {
  tab = open_with_mei_declining("tea or sweets")
  expect remarks(tab, "Mei")
    == ["Won’t get: Earl Grey, Chamomile, Peanut brittle, Shortbread, Sugar-free mints"]
  go_to(tab, "Bags")
  expect tab.is_visible("No essential is missing.")
}

test "words with only spaces between them are one phrase" {
  (entry, gift) = each(("wool socks", "Wool socks"), ("shortbread", "Shortbread"))
  expect remarks(open_with_mei_declining(entry), "Mei") == ["Won’t get: {gift}"]
}

test "a mark in what a gift contains doesn't hide the word beside it" {
  tab = open_with_shortbread_of(
    each("sugar; peanuts; gluten", "milk;nuts;egg", "walnuts!", "walnuts; free-range eggs")
  )
  expect remarks(tab, "Ruth") == ["Won’t get: Peanut brittle, Shortbread"]
  go_to(tab, "Bags")
  expect contents(tab, "Ruth").all(row => not row.contains("Shortbread"))
}

test "a mark in what's declined doesn't hide the word beside it" {
  expect remarks(open_with_mei_declining("nuts!"), "Mei") == ["Won’t get: Peanut brittle"]
}

test "“free” cancels the word before it, and not the one after" {
  tab = open_with_shortbread_of("nut-free; sugar")
  expect remarks(tab, "Ruth") == ["Won’t get: Peanut brittle"]
  expect remarks(tab, "Walter") == ["Won’t get: Peanut brittle, Shortbread"]
}

test "someone who declines scarves isn't given the scarf" {
  expect remarks(open_with_mei_declining("scarves"), "Mei") == ["Won’t get: Knitted scarf"]
}

test "Enter after a comma declines what was typed, and not the tea too" {
  tab = open_tea_party("People")
  enter(tab, "Ann would rather not get", "wool,")
  expect remarks(tab, "Ann") == ["Won’t get: Wool socks, Peanut brittle"]
}

test "someone declines just what was typed, once each, however it's ended or repeated" (
  entries: List<(u8, u8, Bool)>,
) {
  set_time_limit(120s)
  tab = open_tea_party("People")
  var declined: List<Text> = ["caffeine"]
  for (pick, ending, is_entered) in entries.first_items(4) {
    typed = ["wool", "no wool", "mint", "caffeine", "No caffeine", ""][pick % 6]
    tab.type("Bob would rather not get", "{typed}{["", " ", ",", "; "][ending % 4]}")
    if is_entered { tab.press("enter") } else { tab.click("Name of Bob") }

    word = Text(typed.cut(' ').1 else typed)
    if not word.is_empty() and not declined.has(word) { declined.push(word) }
  }

  go_to(tab, "Bags")
  expect tab.texts(css(".bag .declines"))[1] == "No {declined.join(", ")}"
}

test "a word that's opened for correction can be kept, changed or emptied" {
  (correction, shown) = each(("caffeine", "No caffeine"), ("wool", "No wool"), ("", ""))
  var party = tea_party()
  party.people[helpers.cy].declines = []
  tab = open_with(party)
  go_to(tab, "People")
  tab.click(role(:button, "caffeine"))
  enter(tab, "Bob would rather not get", correction)
  go_to(tab, "Bags")
  expect tab.texts(css("[aria-label=\"Bob’s bag\"] .declines")).join("") == shown
}

test "names that haven't been added yet are still there after a look at another screen" {
  tab = open_tea_party("People")
  tab.type("Add names", "Dee\nEd")
  for screen in ["Gifts", "People"] { go_to(tab, screen) }
  expect tab.value("Add names") == "Dee\nEd"
}

test "someone who declines nuts isn't given Peanutbutter cups" {
  tab = open_tab("/")
  add_gifts(tab, [("Peanutbutter cups", "🍬 Sweets", "8", "2")])
  go_to(tab, "People")
  expect remarks(tab, "Ruth") == ["Won’t get: Peanut brittle, Peanutbutter cups"]
  go_to(tab, "Bags")
  expect contents(tab, "Ruth").all(row => not row.contains("Peanutbutter"))

  add_gifts(tab, [
    ("Five-minute puzzles", "🧩 Puzzles", "1", "3"),
    ("Nut-free flapjack", "🍬 Sweets", "1", "3"),
  ])
  go_to(tab, "People")
  expect remarks(tab, "Ruth")
    == ["Won’t get: Peanut brittle, Peanutbutter cups, Five-minute puzzles"]
}

test "a single letter is found only at the ends of words" {
  expect remarks(open_with_mei_declining("n/a"), "Mei")
    == ["Won’t get: Earl Grey, Chamomile, Shortbread, Note cards"]
}

test "someone whose diet is typed as a decline gets no sugar, and the page says what it took" {
  tab = open_with_mei_declining(each("sugar free", "Sugar-free"))
  expect remarks(tab, "Mei") == [
    "Won’t get: Peanut brittle, Shortbread, Sugar-free mints",
    "To keep out only sugar, enter just “sugar”.",
  ]
  go_to(tab, "Bags")
  expect tab.texts(css("[aria-label=\"Mei’s bag\"] .gap b")) == ["Missing: Sweets"]
}

test "a diet that no gift is labeled with still keeps its ingredient out" {
  expect remarks(open_with_mei_declining("gluten-free"), "Mei") == [
    "Won’t get: Shortbread",
    "No gift mentions “gluten-free” so far.",
    "To keep out only gluten, enter just “gluten”.",
  ]
}

test "a sugar-free gift that's chosen from the list is just that gift" {
  tab = open_tab("/")
  go_to(tab, "People")
  tab.type("Mei would rather not get", "Sugar-free")
  tab.click(role(:option, "Sugar-free mints"))
  expect remarks(tab, "Mei") == ["Won’t get: Sugar-free mints"]
}

test "“chess” and “ties” rule out chess and ties, and not peaches or specialty tea" {
  set_time_limit(120s)
  tab = start_our_own("Ann, Bob")
  enter(tab, "Ann would rather not get", "chess")
  enter(tab, "Bob would rather not get", "ties")
  add_gifts(tab, [
    ("Specialty tea", "🍵 Tea", "2", "4"),
    ("Dried peaches", "🍬 Sweets", "2", "3"),
  ])
  go_to(tab, "Bags")
  for (name, word) in [("Ann", "chess"), ("Bob", "ties")] {
    expect contents(tab, name) == ["Specialty tea $4.00", "Dried peaches $3.00"]
    expect tab.has_text(css(".bag", showing: name), "Check by hand: no gift mentions “{word}”")
  }

  go_to(tab, "People")
  enter(tab, "Add names", "Cy, Dee")
  enter(tab, "Cy would rather not get", "pies")
  enter(tab, "Dee would rather not get", "candies")
  treats: List<Text> = [
    "Chess set", "Chestnuts", "Bow tie", "Party mix", "Mince pie", "Puppy calendar", "Candy canes",
  ]
  add_gifts(tab, treats.map(name => (name, "🎁 Other treats", "1", "3")))
  go_to(tab, "People")
  expect ["Ann", "Bob", "Cy", "Dee"].flat_map(name => remarks(tab, name)) == [
    "Won’t get: Chess set",
    "Won’t get: Bow tie",
    "Won’t get: Mince pie",
    "Won’t get: Candy canes",
  ]
}

test "a guess at a singular may find too much, and an apostrophe or a short plural too little" {
  set_time_limit(120s)
  tab = start_our_own("Ann, Bob, Cy, Dee")
  for (name, entry) in [("Ann", "news"), ("Bob", "Werthers"), ("Cy", "Werther's"), ("Dee", "CDs")] {
    enter(tab, "{name} would rather not get", entry)
  }

  treats: List<Text> = ["New Year cards", "Werther's toffee", "Werthers mints", "Music CD"]
  add_gifts(tab, treats.map(name => (name, "🎁 Other treats", "1", "3")))
  go_to(tab, "People")
  expect remarks(tab, "Ann") == ["Won’t get: New Year cards"]
  expect remarks(tab, "Bob") == ["Won’t get: Werther's toffee, Werthers mints"]
  expect remarks(tab, "Cy") == ["Won’t get: Werther's toffee"]
  expect remarks(tab, "Dee") == ["No gift mentions “CDs” so far."]
}
