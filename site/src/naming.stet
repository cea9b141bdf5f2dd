// Comparing names, of people, gifts and kinds.
import text_search
import ./plurals { forms_of }
import ./words { plain_words }

// Whether `word` is the whole of `name`, in the singular or the plural.
pub fn is_name_of(name: Str, word: Str) -> Bool {
  (whole, sought) = (plain_words(name), plain_words(word))
  if sought.is_empty() { return are_alike(name, word) }
  forms_of(whole).has(sought) or forms_of(sought).has(whole)
}

// Whether two names differ only in their capitals, accents, spaces or plainest punctuation. Other
// marks tell names apart, as in "Ann" and "Ann*".
pub fn are_alike(first: Str, second: Str) -> Bool { plain_name(first) == plain_name(second) }

fn plain_name(name: Str) -> Text {
  var spaced = text_search.fold(name)
  for mark in ["-", ",", ".", "/", "(", ")"] { spaced = spaced.replace(mark, " ") }

  var kept = List<Text>()
  for word in spaced.words() { kept.push(word) }
  kept.join(" ")
}

expect are_alike("Mary-Ann ", "mary ann") and not are_alike("Mary", "Marty")
expect not are_alike("Ann", "Ann*") and not is_name_of("🍵", "🥜")
expect is_name_of("Puzzles", "puzzle") and not is_name_of("Tea and cocoa", "tea")
