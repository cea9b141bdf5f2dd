// Finding a word that someone has declined, such as "nuts", in what's written about a gift.
import text_search

const endings: List<(Text, Text)> = [
  ("s", ""), ("ies", "y"), ("y", "ies"), ("ches", "ch"), ("shes", "sh"), ("xes", "x"),
]

// Whether `text` speaks of `word`, in the singular or the plural, whatever the capitals and
// accents. The word may begin or end a longer one, as in "woolen" or "peanut", because keeping a
// gift from someone by mistake does less harm than giving it by mistake. "Sugar-free" doesn't speak
// of sugar.
pub fn mentions(text: Str, word: Str) -> Bool {
  sought = plain_words(word)
  if sought.is_empty() { return false }

  padded = " {plain_words(text)} "
  forms_of(sought).any(form => {
    rest = padded.replace("{form} free ", " ")
    rest.contains(" {form}") or rest.contains("{form} ") or rest.contains("{form}s ")
  })
}

// Whether `word` is the whole of `name`, in the singular or the plural.
pub fn is_name_of(name: Str, word: Str) -> Bool {
  (whole, sought) = (plain_words(name), plain_words(word))
  forms_of(whole).has(sought) or forms_of(sought).has(whole)
}

// Whether two names differ only in their capitals, accents, spaces or punctuation.
pub fn are_alike(first: Str, second: Str) -> Bool { plain_words(first) == plain_words(second) }

// Lowercase words with one space between them.
fn plain_words(text: Str) -> Text {
  var spaced = text_search.fold(text)
  for mark in ["-", ",", ".", "/", "(", ")"] { spaced = spaced.replace(mark, " ") }

  var kept = List<Text>()
  for word in spaced.words() { kept.push(word) }
  kept.join(" ")
}

// The word, and guesses at its other number. A wrong guess, such as "cooky", finds nothing.
fn forms_of(word: Str) -> List<Text> {
  var forms: List<Text> = [word]
  if word.size <= 3 { return forms }

  for (ending, other) in endings {
    if word.strip_suffix(ending) is some(stem) { forms.push("{stem}{other}") }
  }

  forms
}

test "a word is found whatever its case, accents or number" {
  expect mentions("Mixed NUTS", "nuts") and mentions("Nut loaf", " Nuts ")
  expect mentions("Mixed nuts", "nut") and mentions("Café au lait", "cafe")
  expect mentions("Candy canes", "candies") and mentions("Hard candies", "candy")
  expect mentions("Peach jam", "peaches") and mentions("Dark-chocolate bar", "dark chocolate")
}

test "a word is found at either end of a longer one, but not in its middle" {
  expect mentions("Peanut brittle", "nuts") and mentions("Walnuts", "nut")
  expect mentions("Woolen socks", "wool")
  expect not mentions("Five-minute puzzles", "nuts")
}

test "a gift that's free of something doesn't mention it" {
  expect not mentions("Sugar-free mints", "sugar") and not mentions("Nut free bar", "nuts")
  expect mentions("Sugar-free mints", "mints") and mentions("Nut-free sugar mice", "sugar")
}

expect not mentions("Tea", " ")
expect are_alike("Mary-Ann ", "mary ann") and not are_alike("Mary", "Marty")
expect is_name_of("Puzzles", "puzzle") and not is_name_of("Tea and cocoa", "tea")
