// Finding a word that someone has declined, such as "nuts", in what's written about a gift.
import text_search
import unicode

const separators: List<Text> = ["and", "or", "&", "/", ",", ";"]

const endings: List<(Text, Text)> = [
  ("s", ""), ("ies", "y"), ("y", "ies"), ("ches", "ch"), ("shes", "sh"), ("xes", "x"),
]

// The things that one entry names, as they were typed: "nuts or no wool" names nuts and wool. An
// entry that's nothing but separators stands for itself, so that it can be pointed out.
pub fn things_in(entry: Str) -> List<Text> {
  var pieces = List<Text>(), piece = ""
  for token in tokens_of(entry) {
    if separators.any(separator => token.equals_no_case_ascii(separator)) {
      pieces.push(replace(edit piece, ""))
    } else {
      piece.add(token)
    }
  }

  pieces.push(piece)
  things = pieces.map(thing_in).filter(thing => not thing.is_empty())
  if things.is_empty() { [entry] } else { things }
}

// Drops a leading "no", unless that's all there is.
fn thing_in(piece: Str) -> Text {
  (_, from_first_word) = unicode.split_prefix_where(piece, c => not unicode.is_word_char(c))
  (first, rest) = unicode.split_prefix_where(from_first_word, unicode.is_word_char)
  has_no = first.equals_no_case_ascii("no") and not trimmed(rest).is_empty()
  trimmed(if has_no { rest } else { piece })
}

// "Salt-and-vinegar" and "No: nuts" leave a mark where they're cut.
fn trimmed(piece: Str) -> Str {
  unicode.trim_where(piece, c => c.is_space() or c is '-' | ':')
}

// Cuts text into its words, and the single spaces and marks around them.
fn tokens_of(text: Str) -> List<Text> {
  var tokens = List<Text>(), word = ""
  for c in text.chars {
    if unicode.is_word_char(c) {
      word.push_char(c)
    } else {
      if not word.is_empty() { tokens.push(replace(edit word, "")) }
      tokens.push("{c}")
    }
  }

  if not word.is_empty() { tokens.push(word) }
  tokens
}

// Whether `text` speaks of `word`, in the singular or the plural, whatever the capitals and
// accents. The word may begin or end a longer one, as in "woolen" or "peanut", because keeping a
// gift from someone by mistake does less harm than giving it by mistake. "Sugar-free" doesn't speak
// of sugar.
pub fn mentions(text: Str, word: Str) -> Bool {
  sought = plain_words(word)
  if sought.is_empty() { return false }

  padded = " {plain_words(text)} "
  forms_of(sought).any(form => {
    rest = padded.replace("{form} free ", " ")
    rest.contains(" {form}") or rest.contains("{form} ") or rest.contains("{form}s ")
  })
}

// Whether `word` is the whole of `name`, in the singular or the plural.
pub fn is_name_of(name: Str, word: Str) -> Bool {
  (whole, sought) = (plain_words(name), plain_words(word))
  forms_of(whole).has(sought) or forms_of(sought).has(whole)
}

// Whether two names differ only in their capitals, accents, spaces or punctuation.
pub fn are_alike(first: Str, second: Str) -> Bool { plain_words(first) == plain_words(second) }

// Lowercase words with one space between them.
fn plain_words(text: Str) -> Text {
  var spaced = text_search.fold(text)
  for mark in ["-", ",", ".", "/", "(", ")"] { spaced = spaced.replace(mark, " ") }

  var kept = List<Text>()
  for word in spaced.words() { kept.push(word) }
  kept.join(" ")
}

// The word, and guesses at its other number. A wrong guess, such as "cooky", finds nothing.
fn forms_of(word: Str) -> List<Text> {
  var forms: List<Text> = [word]
  if word.size <= 3 { return forms }

  for (ending, other) in endings {
    if word.strip_suffix(ending) is some(stem) { forms.push("{stem}{other}") }
  }

  forms
}

test "a word is found whatever its case, accents or number" {
  expect mentions("Mixed NUTS", "nuts") and mentions("Nut loaf", " Nuts ")
  expect mentions("Mixed nuts", "nut") and mentions("Café au lait", "cafe")
  expect mentions("Candy canes", "candies") and mentions("Hard candies", "candy")
  expect mentions("Peach jam", "peaches") and mentions("Dark-chocolate bar", "dark chocolate")
}

test "a word is found at either end of a longer one, but not in its middle" {
  expect mentions("Peanut brittle", "nuts") and mentions("Walnuts", "nut")
  expect mentions("Woolen socks", "wool")
  expect not mentions("Five-minute puzzles", "nuts")
}

test "a gift that's free of something doesn't mention it" {
  expect not mentions("Sugar-free mints", "sugar") and not mentions("Nut free bar", "nuts")
  expect mentions("Sugar-free mints", "mints") and mentions("Nut-free sugar mice", "sugar")
}

expect things_in("No salt-and-vinegar, no: nuts") == ["salt", "vinegar", "nuts"]
expect things_in("candy oranges or note cards") == ["candy oranges", "note cards"]
expect things_in("no") == ["no"] and things_in("and/or") == ["and/or"]
expect not mentions("Tea", " ")
expect are_alike("Mary-Ann ", "mary ann") and not are_alike("Mary", "Marty")
expect is_name_of("Puzzles", "puzzle") and not is_name_of("Tea and cocoa", "tea")
