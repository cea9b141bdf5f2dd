// Finding a word that someone has declined, such as "nuts", in what's written about a gift.
import text_search
import unicode

const separators: List<Text> = ["and", "or", "&", "/", ",", ";"]

// A word with fewer letters would turn up inside too many others.
const min_letters_inside = 3

// An ending, and what may take its place in the other number.
const endings: List<(Text, Text)> = [("s", ""), ("ies", "y"), ("y", "ies")]

// How other words end, in the singular and the plural. Most are spelled out, since a rule for every
// "oes" would find "shoes" in "shortbread".
const plurals: List<(Text, Text)> = [
  ("ch", "ches"), ("sh", "shes"), ("ss", "sses"), ("x", "xes"), ("quiz", "quizzes"),
  ("domino", "dominoes"), ("mango", "mangoes"), ("potato", "potatoes"), ("tomato", "tomatoes"),
  ("half", "halves"), ("knife", "knives"), ("leaf", "leaves"), ("loaf", "loaves"),
  ("scarf", "scarves"), ("cactus", "cacti"), ("mouse", "mice"),
]

// The things that one entry names, as they were typed: "nuts or no wool" names nuts and wool.
// "Sugar free" may be a diet or a dislike, so it names both itself and sugar.
pub fn things_in(entry: Str) -> List<Text> {
  claim not result.is_empty()

  things = take_apart(entry)
  things + things.filter_map(avoided_by)
}

// What the diets in an entry do without: "sugar", for "no nuts, sugar-free".
pub fn avoided_in(entry: Str) -> List<Text> { take_apart(entry).filter_map(avoided_by) }

// What comes before a final "free", if a hyphen or a space joins them.
fn avoided_by(thing: Str) -> Text? {
  (unmarked, _) = unicode.split_suffix_where(thing, c => not is_in_word(c))
  (before, last) = unicode.split_suffix_where(unmarked, is_in_word)
  if text_search.fold(last) != "free" { return none }

  (joined, joint) = unicode.split_suffix_where(before, c => c.is_space() or is_hyphen(c))
  avoided = unicode.trim_where(joined, c => not is_in_word(c) and not is_picture(c))
  if joint.is_empty() or avoided.is_empty() { none } else { Text(avoided) }
}

// An entry that's nothing but separators stands for itself, so that it can be pointed out.
fn take_apart(entry: Str) -> List<Text> {
  var pieces = List<Text>(), piece = ""
  for token in tokens_of(entry) {
    if separators.any(separator => token.equals_no_case_ascii(separator)) {
      pieces.push(replace(edit piece, ""))
    } else {
      piece.add(token)
    }
  }

  pieces.push(piece)
  things = pieces.map(thing_in).filter(thing => not thing.is_empty())
  if things.is_empty() { [entry] } else { things }
}

// Drops a leading "no", unless that's all there is.
fn thing_in(piece: Str) -> Text {
  (_, from_first_word) = unicode.split_prefix_where(piece, c => not is_in_word(c))
  (first, rest) = unicode.split_prefix_where(from_first_word, is_in_word)
  has_no = first.equals_no_case_ascii("no") and not trimmed(rest).is_empty()
  trimmed(if has_no { rest } else { piece })
}

// "Salt-and-vinegar" and "No: nuts" leave a mark where they're cut.
fn trimmed(piece: Str) -> Str {
  unicode.trim_where(piece, c => c.is_space() or c is '-' | ':')
}

// Cuts text into its words, and the single spaces and marks around them.
fn tokens_of(text: Str) -> List<Text> {
  var tokens = List<Text>(), word = ""
  for c in text.chars {
    if is_in_word(c) {
      word.push_char(c)
    } else {
      if not word.is_empty() { tokens.push(replace(edit word, "")) }
      tokens.push("{c}")
    }
  }

  if not word.is_empty() { tokens.push(word) }
  tokens
}

// All but letters and digits are marks, even the unseen character that colors an emoji.
fn is_in_word(c: Char) -> Bool {
  unicode.is_word_char(c) and not unicode.is_default_ignorable(c)
}

// Whether `text` speaks of `word`, in the singular or the plural, whatever the capitals, accents
// and marks. The word may be anywhere in a longer one, as in "peanutbutter" or even "minute",
// because keeping a gift from someone by mistake does less harm than giving it by mistake. A very
// short word has to begin or end it. "Sugar-free" doesn't speak of sugar.
pub fn mentions(text: Str, word: Str) -> Bool {
  // Nothing is found that isn't there. For a phrase, this only speaks of its first word.
  claim if result {
    (any form in forms_of(plain_words(word)) { text_search.fold(text).contains(form.cut(' ').0) })
      or word.chars.any(c => is_picture(c) and text.contains("{c}"))
  }

  sought = plain_words(word)
  if sought.is_empty() {
    return word.chars.any(c => is_picture(c) and text.contains("{c}"))
  }

  folded = text_search.fold(text)
  forms_of(sought).any(form => {
    // This only saves time, as most gifts don't mention most things.
    if not folded.contains(form.cut(' ').0) { return false }
    rest = without_free(text, form)
    if is_long(sought) and is_long(form) { return rest.contains(form) }
    rest.contains(" {form}")
      or rest.contains("{form} ")
      or (not form.ends_with("s") and rest.contains("{form}s "))
  })
}

fn is_long(word: Str) -> Bool { word.replace(" ", "").char_count() >= min_letters_inside }

fn is_picture(c: Char) -> Bool { unicode.category(c) == :other_symbol }

// The plain words of `text`, padded with spaces, leaving out `form` wherever "free" cancels it.
fn without_free(text: Str, form: Str) -> Text {
  // Folding would turn a dash into a hyphen.
  undashed = unicode.split_where(text, is_dash).join(";")

  // A bar stands before each "free" that has nothing to do with the word before it.
  var padded = " ", gap = ""
  for token in tokens_of(text_search.fold(undashed)) {
    if token.chars.all(is_in_word) {
      is_joined = gap == "-" or gap.chars.all(c => c.is_space())
      padded.add(if token == "free" and not is_joined { "|free " } else { "{token} " })
      gap = ""
    } else {
      gap.add(token)
    }
  }

  padded.replace("{form} free ", " ").replace("|", "")
}

// The figure, en and em dashes, the horizontal bar and the minus sign.
fn is_dash(c: Char) -> Bool { c is '\u{2012}'..='\u{2015}' | '\u{2212}' }

fn is_hyphen(c: Char) -> Bool { not is_dash(c) and text_search.fold("{c}") == "-" }

// Whether `word` is the whole of `name`, in the singular or the plural.
pub fn is_name_of(name: Str, word: Str) -> Bool {
  (whole, sought) = (plain_words(name), plain_words(word))
  if sought.is_empty() { return are_alike(name, word) }
  forms_of(whole).has(sought) or forms_of(sought).has(whole)
}

// Lowercase words with one space between them.
fn plain_words(text: Str) -> Text {
  folded = text_search.fold(text)
  unicode.split_where(folded, c => not is_in_word(c)).filter(word => not word.is_empty()).join(" ")
}

// Whether two names differ only in their capitals, accents, spaces or plainest punctuation. Other
// marks tell names apart, as in "Ann" and "Ann*".
pub fn are_alike(first: Str, second: Str) -> Bool { plain_name(first) == plain_name(second) }

fn plain_name(name: Str) -> Text {
  var spaced = text_search.fold(name)
  for mark in ["-", ",", ".", "/", "(", ")"] { spaced = spaced.replace(mark, " ") }

  var kept = List<Text>()
  for word in spaced.words() { kept.push(word) }
  kept.join(" ")
}

// The word, and guesses at its other number. A wrong guess, such as "cooky", seldom finds anything.
fn forms_of(word: Str) -> List<Text> {
  var forms: List<Text> = [word]
  for (one, many) in plurals {
    if word.strip_suffix(one) is some(stem) { forms.push("{stem}{many}") }
    if word.strip_suffix(many) is some(stem) { forms.push("{stem}{one}") }
  }

  // "Fry" has a plural, but "gas" isn't one.
  if word.size < 3 or (word.size == 3 and not word.ends_with("y")) { return forms }

  // Nor is "chess", and "ties" isn't the plural of "ty".
  if word.ends_with("ss") { return forms }
  for (ending, other) in endings {
    stem = word.strip_suffix(ending) else continue
    (_, last) = unicode.split_suffix_where(stem, c => c != ' ')
    if ending == "s" or last.char_count() != 1 { forms.push("{stem}{other}") }
  }

  forms
}

test "a word is found whatever its case, accents or number" {
  expect mentions("Mixed NUTS", "nuts") and mentions("Nut loaf", " Nuts ")
  expect mentions("Mixed nuts", "nut") and mentions("Café au lait", "cafe")
  expect mentions("Candy canes", "candies") and mentions("Hard candies", "candy")
  expect mentions("Peach jam", "peaches") and mentions("Dark-chocolate bar", "dark chocolate")
}

test "a word is found at either end of a longer one, and in its middle" {
  expect mentions("Peanut brittle", "nuts") and mentions("Walnuts", "nut")
  expect mentions("Woolen socks", "wool")
  expect mentions("Five-minute puzzles", "nuts")
}

test "a gift that's free of something doesn't mention it" {
  expect not mentions("Sugar-free mints", "sugar") and not mentions("Nut free bar", "nuts")
  expect mentions("Sugar-free mints", "mints") and mentions("Nut-free sugar mice", "sugar")
  expect not mentions("Peanut-free bar", "nuts") and mentions("Peanutbutter-free bar", "nuts")
}

test "a plural before “free” still counts, since it's more likely to be in a list" {
  expect mentions("walnuts free-range eggs", "nuts")
}

test "no mark in Unicode hides a word, and only a hyphen joins it to “free”" {
  var joining = List<Int>()
  for code in 0..0x20000 {
    mark = Char.of(code) else continue
    if not unicode.is_punctuation_or_symbol(mark) { continue }
    expect mentions("egg{mark}nuts{mark}milk", "{mark}nut{mark}")
    if not mentions("nut{mark}free", "nut") { joining.push(code) }
  }

  // The plain hyphen, the typeset one, the non-breaking one and the wide one.
  expect joining == [0x2d, 0x2010, 0x2011, 0xff0d]
}

expect things_in("No salt-and-vinegar, no: nuts") == ["salt", "vinegar", "nuts"]
expect things_in("candy oranges or note cards") == ["candy oranges", "note cards"]
expect things_in("no") == ["no"] and things_in("and/or") == ["and/or"]
expect not mentions("Tea", " ")
expect are_alike("Mary-Ann ", "mary ann") and not are_alike("Mary", "Marty")
expect not are_alike("Ann", "Ann*") and not is_name_of("🍵", "🥜")
expect is_name_of("Puzzles", "puzzle") and not is_name_of("Tea and cocoa", "tea")
