// Finding a word that someone has declined, such as "nuts", in what's written about a gift.
import text_search
import unicode
import ./plurals { forms_of, takes_s }
import ./words { is_dash, is_in_word, is_picture, plain_words, tokens_of }

// A word with fewer letters would turn up inside too many others.
const min_letters_inside = 3

// Whether `text` speaks of `word`, in the singular or the plural, whatever the capitals, accents
// and marks. The word may be anywhere in a longer one, as in "peanutbutter" or even "minute",
// because keeping a gift from someone by mistake does less harm than giving it by mistake. A very
// short word has to begin or end it. "Sugar-free" doesn't speak of sugar.
pub fn mentions(text: Str, word: Str) -> Bool {
  // Nothing is found that isn't there. For a phrase, this only speaks of its first word.
  claim if result {
    (any form in forms_of(plain_words(word)) { text_search.fold(text).contains(form.cut(' ').0) })
      or word.chars.any(c => is_picture(c) and text.contains("{c}"))
  }

  sought = plain_words(word)
  if sought.is_empty() {
    return word.chars.any(c => is_picture(c) and text.contains("{c}"))
  }

  folded = text_search.fold(text)
  forms_of(sought).any(form => {
    // This only saves time, as most gifts don't mention most things.
    if not folded.contains(form.cut(' ').0) { return false }
    rest = without_free(text, form)
    if is_long(sought) and is_long(form) { rest.contains(form) } else { is_at_an_end(rest, form) }
  })
}

// Whether one of the `padded` words begins or ends with `form`, or ends with its plural in "s".
fn is_at_an_end(padded: Str, form: Str) -> Bool {
  padded.contains(" {form}")
    or padded.contains("{form} ")
    or (takes_s(form) and padded.contains("{form}s "))
}

fn is_long(word: Str) -> Bool { word.replace(" ", "").char_count() >= min_letters_inside }

// The plain words of `text`, padded with spaces, leaving out `form` wherever "free" cancels it.
fn without_free(text: Str, form: Str) -> Text {
  // Folding would turn a dash into a hyphen.
  undashed = unicode.split_where(text, is_dash).join(";")

  // A bar stands before each "free" that has nothing to do with the word before it.
  var padded = " ", gap = ""
  for token in tokens_of(text_search.fold(undashed)) {
    if token.chars.all(is_in_word) {
      is_joined = gap == "-" or gap.chars.all(c => c.is_space())
      padded.add(if token == "free" and not is_joined { "|free " } else { "{token} " })
      gap = ""
    } else {
      gap.add(token)
    }
  }

  padded.replace("{form} free ", " ").replace("|", "")
}

test "a word is found whatever its case, accents or number" {
  expect mentions("Mixed NUTS", "nuts") and mentions("Nut loaf", " Nuts ")
  expect mentions("Mixed nuts", "nut") and mentions("Café au lait", "cafe")
  expect mentions("Candy canes", "candies") and mentions("Hard candies", "candy")
  expect mentions("Peach jam", "peaches") and mentions("Dark-chocolate bar", "dark chocolate")
}

test "a word is found at either end of a longer one, and in its middle" {
  expect mentions("Peanut brittle", "nuts") and mentions("Walnuts", "nut")
  expect mentions("Woolen socks", "wool")
  expect mentions("Five-minute puzzles", "nuts")
}

test "a gift that's free of something doesn't mention it" {
  expect not mentions("Sugar-free mints", "sugar") and not mentions("Nut free bar", "nuts")
  expect mentions("Sugar-free mints", "mints") and mentions("Nut-free sugar mice", "sugar")
  expect not mentions("Peanut-free bar", "nuts") and mentions("Peanutbutter-free bar", "nuts")
}

test "a plural before “free” still counts, since it's more likely to be in a list" {
  expect mentions("walnuts free-range eggs", "nuts")
}

test "no mark in Unicode hides a word, and only a hyphen joins it to “free”" {
  var joining = List<Int>()
  for code in 0..0x20000 {
    mark = Char.of(code) else continue
    if not unicode.is_punctuation_or_symbol(mark) { continue }
    expect mentions("egg{mark}nuts{mark}milk", "{mark}nut{mark}")
    if not mentions("nut{mark}free", "nut") { joining.push(code) }
  }

  // The plain hyphen, the typeset one, the non-breaking one and the wide one.
  expect joining == [0x2d, 0x2010, 0x2011, 0xff0d]
}

expect not mentions("Tea", " ")
