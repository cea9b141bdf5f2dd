import test_tabs { BrowserTab, css, open_tab, role }
import ./catalog
import ./helpers { tea_party }
import ./model
import ./moves
import ./plan { Plan, Saved }
import ./setup { Gift, GiftId, KindId, PersonId }
import ./sketches { busy_sketch, party_from }
import ./visits {
  add_gifts, bag_values, bought, choose, contents, enter, go_to, listed, money_figures, on_table,
  open_file, open_gift_form, open_with, payer_totals, pick_file, set_budget, start_our_own, stop_at,
  warnings,
}

with test_tabs

// As it was saved when an entry could only name one thing. Ann's bag is packed, with both gifts.
const early_plan = `{"setup":{"occasion":"","budget":0.00,"kinds":[`
  + `[1,{"name":"Tea","emoji":"🍵","per_bag":1}],[2,{"name":"Socks","emoji":"🧦","per_bag":1}],`
  + `[3,{"name":"Puzzles","emoji":"🧩","per_bag":1}],[4,{"name":"Sweets","emoji":"🍬","per_bag":1}],`
  + `[5,{"name":"Other treats","emoji":"🎁","per_bag":0}]],"gifts":[`
  + `[1,{"name":"Peanut brittle","kind":4,"value":4.00,"donated":2,"bought":0,`
  + `"is_for_sale":true,"contains":[]}],`
  + `[2,{"name":"Wool socks","kind":2,"value":9.00,"donated":1,"bought":0,`
  + `"is_for_sale":true,"contains":[]}]],"people":[`
  + `[1,{"name":"Ann","declines":[{"word":"nuts or wool"}]}],`
  + `[2,{"name":"Bob","declines":[{"word":"wool"}]}]]},"layout":{"bags":[`
  + `{"owner":1,"items":[{"gift":2,"is_pinned":false},{"gift":1,"is_pinned":false}],`
  + `"to_buy":[],"is_packed":true},`
  + `{"owner":2,"items":[{"gift":1,"is_pinned":false}],"to_buy":[],"is_packed":false}],`
  + `"spare":[]}}`

// The example with Slipper socks ticked off, as it was saved before purchases were recorded.
const socks_ticked_off: Str = embed "socks_ticked_off.json"

// The example with 2 Slipper socks recorded, as it was saved before there was an amount to stop at.
const socks_recorded: Str = embed "socks_recorded.json"

type Source = browser | other_window | file

fn open_saved(text: Str, source: Source) -> BrowserTab {
  tab = open_tab("/")
  match source {
    :browser => {
      tab.store(:local, "gift-bags", text)
      tab.reload()
    }
    :other_window => tab.store(:local, "gift-bags", text)
    :file => open_file(tab, text.bytes)
  }

  tab
}

test "a committee goes from the example to its own bags" {
  tab = open_tab("/")
  tab.click("Start our own")
  expect not tab.is_visible("Start our own")
  go_to(tab, "Bags")
  tab.click("Add people")
  enter(tab, "Add names", "Ida, Joe")
  go_to(tab, "Bags")
  tab.click("Enter the gifts")
  expect tab.is_visible("What’s on the table?")
  open_gift_form(tab)
  tab.type("What is it?", "Rooibos")
  tab.type("Kind", "🍵 Tea")
  enter(tab, "Worth each ($)", "3")
  tab.click("Close")
  go_to(tab, "Bags")
  tab.click("Raise it to $3.00")
  expect contents(tab, "Ida") == ["Rooibos $3.00"]
    and contents(tab, "Joe") == ["Rooibos to buy $3.00"]
}

test "a plan isn't replaced without asking, and can be brought back" {
  tab = open_with(tea_party())
  choose(tab, "Show the example")
  tab.click("Cancel")
  expect bag_values(tab).size == 3
  choose(tab, "Start a new plan")
  tab.click(role(:button, "Start a new plan"))
  expect tab.is_visible("Nobody is on the list yet.")
  tab.click("Undo")
  expect tab.value("Name of Cy") == "Cy"
}

test "a saved copy opens on another computer, with its swaps" {
  tab = open_with(tea_party())
  tab.click("Wool socks in Ann’s bag")
  tab.click("Put it in Cy’s bag")
  choose(tab, "Save a copy as a file")
  file = tab.downloads()[0]
  expect file.name == "Tea Party gift bags.json"

  other = open_tab("/", browser: "library")
  open_file(other, file.body)
  expect ["Ann", "Bob", "Cy"].all(name => contents(other, name) == contents(tab, name))
  expect other.count(css(".pin")) == 1 and other.count(css("dialog")) == 0
}

test "a plan with one bag and no occasion has a headline, and a name for its copy" {
  tab = start_our_own("Ann")
  add_gifts(tab, [("Cocoa", "🍵 Tea", "2", "3")])
  go_to(tab, "Bags")
  expect tab.texts(css(".overview h2")) == ["1 bag, worth $6.00"]
  choose(tab, "Save a copy as a file")
  expect tab.downloads()[0].name == "Gift bags.json"
}

test "a saved plan loses what's declined as it's opened, from the browser or from a file" {
  tab = open_saved(early_plan, each(Source.browser, Source.file))
  expect contents(tab, "Ann") == [] and not tab.is_checked("Ann’s bag is packed")
  expect contents(tab, "Bob") == ["Peanut brittle $4.00"]
  expect tab.texts(css(".spare .name")) == ["Wool socks", "Peanut brittle"]
}

test "what an older plan had bought becomes one purchase, and nothing else changes" {
  tab = open_saved(socks_ticked_off, each(Source.browser, Source.other_window, Source.file))
  expect contents(tab, "Dolores")
    == ["Chamomile $3.50", "Slipper socks $5.00", "Jigsaw $11.00", "Peanut brittle $4.00"]
  go_to(tab, "Shopping")
  expect bought(tab) == ["Slipper socks × 2 $10.00, paid by Committee"]
  expect money_figures(tab) == ["Spent $10.00", "To buy $12.00", "Left over $28.00"]

  (things, rows) = (on_table(tab), listed(tab))
  tab.click("Correct Slipper socks")
  enter(tab, "Who paid", "Joan")
  expect payer_totals(tab) == ["Joan $10.00"] and (on_table(tab), listed(tab)) == (things, rows)

  opened = json.decode<Plan>(socks_ticked_off)
  expect opened.layout() == json.decode<Saved>(socks_ticked_off).layout
  expect opened == filling.fill(example.winter_social()).with_bought(GiftId(4))
}

test "an older plan opens with Stop at blank, and with all that was saved" {
  tab = open_saved(socks_recorded, each(Source.browser, Source.other_window, Source.file))
  expect tab.value("Stop at") == "" and tab.count(css(".over")) == 0
  expect bag_values(tab)
    == ["$23.50", "$23.50", "$22.50", "$22.50", "$23.50", "$22.50", "$23.00", "$23.50"]
  go_to(tab, "Shopping")
  expect bought(tab) == ["Slipper socks × 2 $12.98, paid by Joan"]
  expect money_figures(tab) == ["Spent $12.98", "To buy $12.00", "Left over $25.02"]
  expect json.decode<Plan>(socks_recorded).layout() == json.decode<Saved>(socks_recorded).layout
}

test "a saved copy has the amount to stop at, and a new plan or the example has none" {
  tab = open_with(tea_party())
  stop_at(tab, "10")
  choose(tab, "Save a copy as a file")
  other = open_tab("/", browser: "library")
  open_file(other, tab.downloads()[0].body)
  expect other.value("Stop at") == "10.00" and bag_values(other) == ["$12.00", "$10.00", "$10.00"]
  expect ["Ann", "Bob", "Cy"].all(name => contents(other, name) == contents(tab, name))

  item = each("Start a new plan", "Show the example")
  choose(tab, item)
  tab.click(role(:button, item))
  go_to(tab, "Shopping")
  expect tab.value("Stop at") == ""
}

// The example with Peanutbutter cups, as it was saved when "nuts" only ruled out Peanut brittle.
fn saved_with_cups(packed: [Str]) -> Text {
  var party = example.winter_social()
  cups = Gift { name: "Peanutbutter cups", kind: KindId(4), value: 2, donated: 8 }
  catalog.save_gift(edit party, none, cups)
  var lax = copy party
  lax.people[PersonId(1)].declines = [:gift(GiftId(8))]
  var earlier = filling.fill(lax)
  for who, person in party.people {
    earlier = moves.set_packed(earlier, who, packed.has(person.name))
  }

  json.encode(Saved { setup: party, layout: earlier.layout() })
}

test "opening a plan says whose packed bag has lost something" {
  tab = open_saved(saved_with_cups(["Ruth", "Mei"]), each(Source.browser, Source.file))
  expect warnings(tab) == ["Packed bags have changed. Please repack for Ruth."]
  expect tab.texts(css(".spare .name")) == ["Peanutbutter cups"]
  expect not tab.is_checked("Ruth’s bag is packed") and tab.is_checked("Mei’s bag is packed")
  expect contents(tab, "Mei") == [
    "Chamomile $3.50", "Slipper socks $5.00", "Word search $3.00", "Peanut brittle $4.00",
    "Shortbread $5.50", "Lavender soap $3.50",
  ]
}

test "a plan whose packed bags lose nothing opens with no notice" {
  tab = open_saved(saved_with_cups(["Mei"]), each(Source.browser, Source.file))
  expect tab.texts(css(".spare .name")) == ["Peanutbutter cups"] and warnings(tab) == []
}

test "a saved plan that's refused asks nobody to repack" {
  damaged = saved_with_cups(["Ruth"]).replace(`"kind":4,`, `"kind":44,`)
  tab = open_saved(damaged, each(Source.browser, Source.file))
  expect tab.screen().contains("plan that was saved") and warnings(tab) == []
}

test "however a plan arrives, the notice names just the packed bags that have to change" {
  set_time_limit(120s)
  (seed, source) = (each(0..10), each(Source.browser, Source.other_window, Source.file))
  party = party_from(busy_sketch(u32(seed)))

  // The bags were filled by a page that missed what every other person declines.
  var lax = copy party
  for who in lax.people.keys() {
    if Int(who) % 2 == seed % 2 { lax.people[who].declines = [] }
  }

  var earlier = filling.fill(lax)
  for who in lax.people.keys() {
    earlier = moves.set_packed(earlier, who, Int(who) != seed % 7)
  }

  tab = open_saved(json.encode(Saved { setup: party, layout: earlier.layout() }), source)

  var names = List<Text>()
  for bag in earlier.bags {
    name = party.people[bag.owner].name
    must_change = bag.items.any(item => model.is_declined(party, bag.owner, item.gift))
    expect tab.is_checked("{name}’s bag is packed") == (bag.is_packed and not must_change)
    if bag.is_packed and must_change { names.push(name) }
  }

  notice = "Packed bags have changed. Please repack for {names.join(", ")}."
  expect warnings(tab) == if names.is_empty() { [] } else { [notice] }
}

test "the wrong file changes nothing" {
  tab = open_with(tea_party())
  choose(tab, "Open a saved copy")
  no_kind = `{"setup":{"gifts":[[1,{"name":"Tea","kind":7,"value":1}]]},"layout":{}}`
  for at, text in ["hello", "\{}", no_kind] {
    pick_file(tab, "{at}.json", text.bytes)
    expect tab.is_visible("That file isn’t a plan that was saved from this page.")
  }

  tab.click("Cancel")
  expect bag_values(tab) == ["$12.00", "$12.00", "$12.00"]
}

test "a saved plan that's damaged is reported" {
  tab = open_tab("/")
  tab.store(:local, "gift-bags", "\{")
  tab.reload()
  expect tab.has_text(css(".notice"), "couldn’t be read")
}

test "the page goes on working when the browser can't save" {
  tab = open_with(tea_party())
  tab.set_storage_full(true)
  set_budget(tab, "12")
  tab.click("Bob’s bag is packed")
  expect money_figures(tab)[0] == "To buy $12.00" and tab.is_checked("Bob’s bag is packed")
  expect tab.screen().contains("save")
}

test "a file that says that an absurd number were bought is refused" {
  tab = open_with(tea_party())
  damaged = early_plan.replace(`"bought":0`, `"bought":9223372036854775807`)
  open_file(tab, damaged.bytes)
  expect tab.is_visible("That file isn’t a plan that was saved from this page.")
}
