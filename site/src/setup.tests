import ./helpers { ann, bob, brittle, cotton_socks, earl_grey, mint_tea, small_party }
import ./helpers { socks, sweets, tea, wool_socks }

fn ruled_out_by(decline: Decline) -> List<GiftId> {
  var party = small_party()
  party.people[ann].declines = [decline]
  party.gifts.keys().filter(id => not party.suits(ann, id))
}

test "someone can decline a kind, one gift, or a word" {
  expect ruled_out_by(:kind(socks)) == [wool_socks, cotton_socks]
  expect ruled_out_by(:gift(mint_tea)) == [mint_tea]
  expect ruled_out_by(:word("Caffeine")) == [earl_grey]
  expect ruled_out_by(:word("nuts")) == [brittle]
  expect ruled_out_by(:word("tea")) == [earl_grey, mint_tea]
  expect ruled_out_by(:word("lavender")) == []
}

test "an essential isn't needed by someone who declines all of its kind" {
  var party = small_party()
  party.people[ann].declines = [:kind(tea), :word("wool")]
  party.people[bob].declines = [:word("sock")]
  expect [tea, socks, sweets].map(kind => party.needed(ann, kind)) == [0, 1, 0]
  expect [tea, socks, sweets].map(kind => party.needed(bob, kind)) == [1, 0, 0]
}

test "a word that no gift mentions withholds nothing, and drops no essential" {
  var party = small_party()
  party.people[ann].declines = [each(Decline.word("lilies"), Decline.phrase("tea and lilies"))]
  expect party.gifts.all((id, _) => party.suits(ann, id))
  expect [tea, socks].map(kind => party.needed(ann, kind)) == [1, 1]
}

test "an entry that's like a kind's name, but withholds none of its gifts, leaves it needed" {
  var party = small_party()
  party.kinds[tea].name = "No CD"
  party.people[ann].declines = [:word("no CDs")]
  expect party.suits(ann, mint_tea) and party.needed(ann, tea) == 1
}

test "what's been bought comes out of the budget" {
  var party = small_party()
  party.budget = 20
  party.add_receipt(Receipt { gift: cotton_socks, count: 3, paid: 15 })
  expect party.spent() == 15 and party.allowance() == 5
  party.add_receipt(Receipt { gift: wool_socks, count: 1, paid: 8 })
  expect party.spent() == 23 and party.allowance() == 0
}

// Every mark on a keyboard, and some that come by pasting or from a phone.
const marks: List<Text> = "!\"#$%&'()*+,-./:;<=>?@[\\]^_`\{|}~ “”‘’«»…•·†®™¿、。🥜".chars.map(
  c => "{c}"
) + ["\u{2013}", "\u{2014}", "\u{a0}", "\u{2764}\u{fe0f}"]

// What's typed on either side of a word.
data Around { before: List<u8>, after: List<u8> }

fn marks_from(picks: [u8]) -> Text {
  picks.first_items(3).map(pick => copy marks[pick % marks.size]).join("")
}

fn Around.put(self, word: Str) -> Text { "{marks_from(@before)}{word}{marks_from(@after)}" }

type Field = name | contents | kind_name

// Whether Ann could get the mint tea, if this was written about it.
fn is_given(field: Field, written: Str, declined: Str) -> Bool {
  var party = small_party()
  party.people[ann].declines = [:word(declined)]
  match field {
    :name => party.gifts[mint_tea].name = written
    :contents => party.gifts[mint_tea].contains = [written]
    :kind_name => party.kinds[tea].name = written
  }

  party.suits(ann, mint_tea)
}

test "no marks hide a word, wherever it's written" (field: Field, written: Around, typed: Around) {
  declined = typed.put(each("nuts", "no nut"))
  for word in ["nuts", "peanuts", "walnut", "nutty", "minutes"] {
    expect not is_given(field, "milk {written.put(word)} egg", declined)
  }

  expect not is_given(field, "milk;{written.put("nuts")}!egg", declined)
  expect is_given(field, "milk {written.put("mints")} egg", "nuts")
}

// Things that turn up on a gift table, with each way that English makes their plurals.
const nouns: List<(Text, Text)> = [
  ("nut", "nuts"), ("pie", "pies"), ("cookie", "cookies"), ("berry", "berries"), ("toy", "toys"),
  ("peach", "peaches"), ("quiche", "quiches"), ("brush", "brushes"), ("box", "boxes"),
  ("glass", "glasses"), ("mousse", "mousses"), ("quiz", "quizzes"), ("shoe", "shoes"),
  ("mango", "mangoes"), ("tomato", "tomatoes"), ("potato", "potatoes"), ("domino", "dominoes"),
  ("pistachio", "pistachios"), ("scarf", "scarves"), ("loaf", "loaves"), ("leaf", "leaves"),
  ("half", "halves"), ("knife", "knives"), ("glove", "gloves"), ("mouse", "mice"),
  ("cactus", "cacti"), ("fry", "fries"),
]

test "a thing is declined in either number, even at the end of a longer word" (
  field: Field,
  around: Around,
) {
  for (one, many) in nouns {
    for (written, declined) in [(one, many), (many, one)] {
      expect not is_given(field, around.put(written), declined)
      expect not is_given(field, around.put("mini{written}"), declined)
      expect not is_given(field, around.put("red {written}"), "red {declined}")
    }
  }
}

fn letters_from(picks: [u8], alphabet: Str) -> Text {
  letters = alphabet.chars.map(c => "{c}")
  picks.first_items(6).map(pick => copy letters[pick % letters.size]).join("")
}

fn Around.bury(self, word: Str, alphabet: Str = "abcdefghijklmnopqrstuvwxyzÉS7") -> Text {
  "{letters_from(@before, alphabet)}{word}{letters_from(@after, alphabet)}"
}

test "a word of three letters or more keeps a gift out, wherever in a longer word it stands" (
  field: Field,
  around: Around,
) {
  for (one, many) in nouns + [("dark chocolate", "dark chocolates"), ("мёд", "мёд")] {
    for (written, declined) in [(one, one), (one, many), (many, one), (many, many)] {
      expect not is_given(field, "Big {around.bury(written)} box", declined)
    }
  }
}

test "a shorter word is found only at either end of a longer one" (field: Field, around: Around) {
  is_inside = not around.before.is_empty() and not around.after.is_empty()
  for (written, declined) in [("q", "q"), ("ox", "ox"), ("oxes", "ox"), ("яд", "яд")] {
    expect is_given(field, around.bury(written, alphabet: "bcdz"), declined) == is_inside
  }
}

test "a plural isn't cut down to a part of some other word" (field: Field) {
  expect is_given(field, "Shortbread", "shoes") and is_given(field, "Toffee", "toes")
  expect is_given(field, "Chiffon wrap", "chives") and is_given(field, "Cafe mug", "caves")
  expect is_given(field, "Papyrus cards", "pies") and is_given(field, "Sugar mice", "gas")
}

// Letters that are in none of the endings, nor in anything else that's written about the mint tea.
const stem_letters = "bdgjlpvwя"

fn stem_from(first: u8, others: [u8]) -> Text { letters_from([first] + others, stem_letters) }

test "a word that ends in “ss” is never a plural, whether it's declined or written" (
  field: Field,
  first: u8,
  others: List<u8>,
  around: Around,
) {
  stem = stem_from(first, others)
  opening = each("", "red ")
  declined = "{opening}{stem}ess"
  expect is_given(field, around.bury("{opening}{stem}es", alphabet: stem_letters), declined)
  expect not is_given(field, declined, declined) and not is_given(field, "{declined}es", declined)

  // A short word is found at the end of a longer one's plural, which this isn't.
  expect is_given(field, "o{stem_from(first, [])}ss", "{stem_from(first, [])}s")
}

test "a word that ends in “ies” is the plural of one in “y”, unless it has just four letters" (
  field: Field,
  first: u8,
  others: List<u8>,
  around: Around,
) {
  stem = stem_from(first, others)
  opening = each("", "red ", "red-")
  declined = "{opening}{stem}ies"
  for written in ["{opening}{stem}y", "o{opening}{stem}y"] {
    expect is_given(field, around.put(written), declined) == others.is_empty()
  }

  expect not is_given(field, around.put("{opening}{stem}ie"), declined)
}

test "no marks hide a phrase" (field: Field, written: Around, typed: Around) {
  phrase = "{written.put("Dark")} {written.put("chocolate")}"
  expect not is_given(field, phrase, typed.put("dark chocolate"))
}

test "no marks hide the name of a kind" (written: Around, typed: Around) {
  var party = small_party()
  party.kinds[tea].name = written.put("Teas")
  party.people[ann].declines = [:word(typed.put("tea"))]
  expect party.needed(ann, tea) == 0 and party.needed(ann, socks) == 1
}

test "only a hyphen or spaces let “free” cancel a word" (
  field: Field,
  around: Around,
  picks: List<u8>,
) {
  for between in [marks_from(picks), "-", " ", "  ", " - ", "--", ", ", "\u{2014}"] {
    if between.is_empty() { continue }
    is_canceled = between == "-" or between.chars.all(c => c is ' ' | '\u{a0}')
    written = around.put("Walnut{between}Free")
    expect is_given(field, written, "nuts") == is_canceled
    expect not is_given(field, "{written} nuts", "nuts")
    expect not is_given(field, written, "walnut-free")
  }
}

test "a picture that's declined is still found, and a mark alone declines nothing" (field: Field) {
  expect not is_given(field, "Bar with 🥜", "🥜") and not is_given(field, "🥜", "wool or no 🥜")
  expect is_given(field, "🍫", "🥜") and is_given(field, "Sugar-free!", each("-", "!"))
}
