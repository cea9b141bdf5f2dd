import test_tabs { BrowserTab, css, open_tab, wait }
import ./model
import ./sketches { busy_sketch, gift_from, party_from }
import ./visits {
  add_gift, add_gifts, contents, enter, go_to, open_gift_form, open_with, set_budget, start_our_own,
  warnings,
}

with test_tabs

// Fills in some of a gift's fields, and saves it.
fn change(tab: BrowserTab, name: Str, fields: [(Str, Str)]) {
  go_to(tab, "Gifts")
  tab.click("Change {name}")
  for (field, typed) in fields { tab.type(field, typed) }
  tab.click("Save")
}

test "a new name that lets a gift in is warned of, until it's undone" {
  tab = start_our_own("Ann")
  enter(tab, "Ann would rather not get", "nuts")
  add_gifts(tab, [("Peanut brittle", "🍬 Sweets", "1", "4"), ("Mixed nuts", "🍬 Sweets", "1", "3")])

  change(tab, "Peanut brittle", [("What is it?", "Brittle")])
  go_to(tab, "Bags")
  expect contents(tab, "Ann") == ["Brittle $4.00"]
  expect warnings(tab) == ["Brittle can now go to Ann."]
  wait(1m)
  expect warnings(tab) == ["Brittle can now go to Ann."]

  tab.click("Undo")
  expect tab.texts(css(".spare .name")) == ["Peanut brittle", "Mixed nuts"]
  expect contents(tab, "Ann") == [] and warnings(tab) == []
}

fn warnings_after(name: Str, fields: [(Str, Str)]) -> List<Text> {
  tab = open_tab("/")
  change(tab, name, fields)
  warnings(tab)
}

test "a change of contents or kind is warned of too, with everyone's name" {
  match each(0..3) {
    0 => expect warnings_after("Shortbread", [("Contains", "")])
      == ["Shortbread can now go to Walter."]
    1 => expect warnings_after("Jigsaw", [("Kind", "🎁 Other treats")])
      == ["Jigsaw can now go to Harold."]
    else => expect warnings_after("Peanut brittle", [("What is it?", "Brittle"), ("Contains", "")])
      == ["Brittle can now go to Ruth, Walter."]
  }
}

test "an edit that lets a gift go to nobody new has no warning" {
  field = each(("What is it?", "Nut brittle"), ("Worth each ($)", "5"))
  expect warnings_after("Peanut brittle", [field]) == []
}

test "each edit names just those whom it lets the gift go to, for as long as it stands" {
  set_time_limit(120s)
  seed = u32(each(0..12))
  var party = party_from(busy_sketch(seed))
  tab = open_with(party)

  // What should be showing before the first edit, and after each.
  var shown: List<List<Text>> = [[]]
  for turn, sketch in busy_sketch(seed + 100).gifts.first_items(3) {
    (id, was) = (party.gifts.key_at(sketch.donated % party.gifts.size), copy party)
    gift = gift_from(sketch, 100 + turn)
    party.gifts[id] = gift
    change(tab, was.gifts[id].name, [
      ("What is it?", gift.name),
      ("Kind", "🎁 {party.kinds[gift.kind].name}"),
      ("Contains", gift.contains.join(", ")),
    ])

    names = party.people.keys()
      .filter(who => model.is_declined(was, who, id) and not model.is_declined(party, who, id))
      .map(who => copy party.people[who].name)
    var expected = copy shown[turn]
    if not names.is_empty() {
      expected.push("{gift.name} can now go to {names.join(", ")}.")
    }

    expect warnings(tab) == expected
    shown.push(expected)
  }

  for turn in reverse 1..shown.size {
    tab.click("Undo")
    expect warnings(tab) == shown[turn - 1]
  }

  for turn in 1..shown.size {
    tab.click("Redo")
    expect warnings(tab) == shown[turn]
  }
}

test "a warning outlasts other changes, their undoing and a reload, until it's dismissed" {
  tab = open_tab("/")
  change(tab, "Shortbread", [("Contains", "")])
  change(tab, "Jigsaw", [("Kind", "🎁 Other treats")])
  tab.click("More Tea")
  tab.click("Undo")
  tab.reload()
  other = open_tab("/")
  expect warnings(tab) == ["Shortbread can now go to Walter.", "Jigsaw can now go to Harold."]
  expect warnings(other) == warnings(tab)

  tab.click(css(".toast:last-child button", text: each("OK", "×")))
  tab.reload()
  expect warnings(tab) == ["Jigsaw can now go to Harold."] and warnings(other) == warnings(tab)
}

test "a warning is in sight after an edit at the foot of the list, and isn't printed" {
  tab = open_tab("/")
  tab.resize(390, 640)
  change(tab, "Lavender soap", [("Contains", "")])
  box = tab.bounding_box(css(".toast"))
  expect 0.0 <= box.y and box.y + box.height <= 640.0
  expect tab.is_visible("Lavender soap can now go to Pearl.")
  tab.set_printing(true)
  expect not tab.is_visible("Lavender soap can now go to Pearl.")
}

test "a worth may have a third decimal of 0 but no commas, and a budget the other way round" {
  tab = start_our_own("Ann")
  add_gifts(tab, [("Hamper", "🍵 Tea", "1", "9999.99"), ("Cocoa", "🍵 Tea", "1", "4.500")])
  open_gift_form(tab)
  for worth in ["1,000", "10000", "4.999"] {
    add_gift(tab, "Chai", "🍵 Tea", "1", worth)
    expect tab.texts(css("form [role=alert]"))
      == ["Enter what one is worth, such as 4.50, up to 9999.99."]
  }

  tab.click("Close")
  go_to(tab, "Bags")
  expect contents(tab, "Ann") == ["Hamper $9,999.99", "Cocoa $4.50"]
  for (typed, refusals) in [("1,000", 0), ("4.500", 1)] {
    set_budget(tab, typed)
    expect tab.value("Budget") == "1000.00" and tab.count(css(".budget [role=alert]")) == refusals
  }
}
