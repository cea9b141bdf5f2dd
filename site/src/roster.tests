// Entries that are put together from things whose meaning was worked out by hand.
import ./catalog
import ./filling
import ./helpers { ann, brittle, cotton_socks, earl_grey, mint_tea, small_party }
import ./helpers { socks, sweets, tea, wool_socks }
import ./setup { GiftId, KindId }

// What someone might decline, with the gifts that it covers and the kind that it names.
table Thing | typed: Str    | gifts: List<GiftId>        | kind: KindId? {
  nuts      | "nuts"        | [brittle]                  | none
  caffeine  | "Caffeine"    | [earl_grey]                | none
  cotton    | "cotton"      | [cotton_socks]             | none
  phrase    | "wool  socks" | [wool_socks]               | none
  any_tea   | "tea"         | [earl_grey, mint_tea]      | tea
  any_sock  | "sock"        | [wool_socks, cotton_socks] | socks
  any_sweet | "SWEETS"      | [brittle]                  | sweets
  // These match nothing, though parts of them look like "and", "or", "no" or a gift.
  candy     | "candy"       | []                         | none
  licorice  | "licorice"    | []                         | none
  orchids   | "orchids"     | []                         | none
  nougat    | "nougat"      | []                         | none
  allergy   | "nut allergy" | []                         | none
}

const joints: List<Text> = [
  " and ", " or ", " AND ", " Or ", " & ", "&", "/", " / ", ",", "; ", ", and ", " and/or ",
  "-and-", "\u{a0}or\u{a0}",
]

const openings: List<Text> = ["", "no ", "No  ", "NO "]

data Part { thing: Thing, joint: u8, opening: u8 }

fn entry_of(parts: [Part]) -> Text {
  var entry = ""
  for at, part in parts {
    if at > 0 { entry.add(joints[part.joint % joints.size]) }
    entry.add("{openings[part.opening % openings.size]}{part.thing.typed}")
  }

  entry
}

// There's plenty of everything, and money for more.
fn party_where_ann_declines(parts: [Part]) -> Setup {
  var party = Setup { ..small_party(), budget: 50 }
  for id in party.gifts.keys() { party.gifts[id].donated = 2 }
  party.people[ann].declines = [:word(entry_of(parts))]
  party
}

fn is_covered(parts: [Part], id: GiftId) -> Bool { parts.any(part => part.thing.gifts.has(id)) }

test "an entry declines each thing that it names, and nothing else" (parts: List<Part>) {
  party = party_where_ann_declines(parts)
  for id in party.gifts.keys() { expect party.suits(ann, id) != is_covered(parts, id) }
  for id in [tea, socks] {
    expect party.needed(ann, id) == if parts.any(part => part.thing.kind == id) { 0 } else { 1 }
  }

  bag = filling.fill(party).bags[0]
  expect (bag.items + bag.to_buy).all(item => not is_covered(parts, item.gift))
}

// What may come between a thing and "free", and after it.
const diet_endings: List<Text> = [
  "-free",
  " free",
  "  FREE",
  "\u{2011}Free",
  "\u{a0}free",
  " - free",
  "-free!",
  " free).",
]

test "a diet anywhere in an entry counts as both its phrase and its thing" (
  before: List<Part>,
  diet: Part,
  ending: u8,
  after: List<Part>,
) {
  parts = before + [diet]
  typed = "{entry_of(parts)}{diet_endings[ending % diet_endings.size]}, {entry_of(after)}"
  var party = party_where_ann_declines([])
  party.people[ann].declines = [:word(typed)]
  for id in party.gifts.keys() { expect party.suits(ann, id) != is_covered(parts + after, id) }

  party.gifts[mint_tea].contains = ["{diet.thing.typed}-free"]
  expect not party.suits(ann, mint_tea)
  expect diet_words(party.people[ann]) == [diet.thing.typed.lower_ascii()]
}

test "each diet is pointed out once, without the marks around it" {
  declines: List<Decline> = [:word("(Sugar free) and 🥜-free"), :word("sugar-free")]
  expect diet_words(Person { name: "Ann", declines }) == ["sugar", "🥜"]
}

test "“free” makes no diet inside a word, before another, or after any other mark" {
  var party = small_party()
  party.people[ann].declines = [
    :word(each("nutfree", "nut-free bar", "free nuts", "nut.free", "nut\u{2014}free", "! free")),
  ]
  expect ruled_out(party, ann) == [] and unmatched_words(party, ann).size == 1
}

test "a gift or a kind from the list is no diet, even once it's removed" (ending: u8) {
  var party = small_party()
  suffix = diet_endings[ending % diet_endings.size]
  party.gifts[mint_tea].name = "Nut{suffix}"
  catalog.add_kind(edit party, "Wool{suffix}")
  kind = party.kinds.key_at(3)
  party.people[ann].declines = [:gift(mint_tea), :kind(kind)]
  expect ruled_out(party, ann) == ["Nut{suffix}"]

  expect catalog.remove_gift(edit party, mint_tea)
  catalog.remove_kind(edit party, kind)
  expect ruled_out(party, ann) == [] and diet_words(party.people[ann]) == []
}

test "what an entry declines stays declined when the kinds are renamed" (parts: List<Part>) {
  var party = party_where_ann_declines(parts)
  for id in [tea, socks, sweets] { catalog.rename_kind(edit party, id, "Shelf {Int(id)}") }
  for id in party.gifts.keys() { expect party.suits(ann, id) != is_covered(parts, id) }
}

test "each thing that matches no gift is named, once" (first: Part, others: List<Part>) {
  parts = [first] + others
  unmatched = unmatched_words(party_where_ann_declines(parts), ann)
  for thing in Thing.all {
    is_unmatched = thing.gifts.is_empty() and parts.any(part => part.thing == thing)
    expect unmatched.count(word => word == thing.typed) == if is_unmatched { 1 } else { 0 }
  }

  expect unmatched.all(word => Thing.all.any(thing => thing.typed == word))
}

test "a gift from the list is just that gift, and its name stays whole once it's removed" (
  first: Part,
  second: Part,
) {
  var party = small_party()
  gift = setup.Gift { name: entry_of([first, second]), kind: sweets, value: 1 }
  catalog.save_gift(edit party, none, gift)
  id = party.gifts.key_at(5)
  party.people[ann].declines = [:gift(id)]
  expect ruled_out(party, ann) == [gift.name]

  // Its name is then declined as a phrase, and "cotton & sock" is one that another gift mentions.
  letters = gift.name.chars.filter(c => c is 'a'..='z' | 'A'..='Z').map(c => "{c}").join("")
  others: List<Text> = if letters == "cottonsock" { ["Cotton socks"] } else { [] }
  expect catalog.remove_gift(edit party, id)
  expect ruled_out(party, ann) == others and party.needed(ann, tea) == 1
  catalog.save_gift(edit party, none, gift)
  expect ruled_out(party, ann) == others + [gift.name]
}

test "a removed gift's name rules out the gifts that mention the whole of it" {
  var party = small_party()
  party.gifts[brittle].name = "cotton & sock"
  party.people[ann].declines = [:gift(brittle)]
  expect catalog.remove_gift(edit party, brittle)
  expect ruled_out(party, ann) == ["Cotton socks"]
}

test "a kind from the list is just that kind, even once it's removed and entered again" {
  var party = small_party()
  catalog.add_kind(edit party, "Nuts and tea")
  id = party.kinds.key_at(3)
  party.people[ann].declines = [:kind(id)]
  expect ruled_out(party, ann) == []

  catalog.remove_kind(edit party, id)
  catalog.add_kind(edit party, "Nuts and tea")
  party.kinds[id].per_bag = 1
  party.gifts[wool_socks].kind = id
  expect ruled_out(party, ann) == ["Wool socks"]
  expect [tea, id].map(kind => party.needed(ann, kind)) == [1, 0]
}

test "a kind whose whole name is typed isn't missed, whatever is in the name" {
  var party = small_party()
  party.kinds[tea].name = "Tea and cocoa"
  party.people[ann].declines = [:word("tea and cocoa")]
  expect ruled_out(party, ann) == ["Earl Grey", "Mint tea"] and party.needed(ann, tea) == 0
}
