// Guessing an English word's singular or plural.

import unicode

// An ending, and what may take its place in the other number.
const endings: List<(Text, Text)> = [("s", ""), ("ies", "y"), ("y", "ies")]

// How other words end, in the singular and the plural. Most are spelled out, since a rule for every
// "oes" would find "shoes" in "shortbread".
const plurals: List<(Text, Text)> = [
  ("ch", "ches"), ("sh", "shes"), ("ss", "sses"), ("x", "xes"), ("quiz", "quizzes"),
  ("domino", "dominoes"), ("mango", "mangoes"), ("potato", "potatoes"), ("tomato", "tomatoes"),
  ("half", "halves"), ("knife", "knives"), ("leaf", "leaves"), ("loaf", "loaves"),
  ("scarf", "scarves"), ("cactus", "cacti"), ("mouse", "mice"),
]

// The word, and guesses at its other number. A wrong guess, such as "cooky", seldom finds anything.
pub fn forms_of(word: Str) -> List<Text> {
  var forms: List<Text> = [word]
  for (one, many) in plurals {
    if word.strip_suffix(one) is some(stem) { forms.push("{stem}{many}") }
    if word.strip_suffix(many) is some(stem) { forms.push("{stem}{one}") }
  }

  // "Fry" has a plural, but "gas" isn't one.
  if word.size < 3 or (word.size == 3 and not word.ends_with("y")) { return forms }

  // Nor is "chess", and "ties" isn't the plural of "ty".
  if word.ends_with("ss") { return forms }
  for (ending, other) in endings {
    stem = word.strip_suffix(ending) else continue
    (_, last) = unicode.split_suffix_where(stem, c => c != ' ')
    if ending == "s" or last.char_count() != 1 { forms.push("{stem}{other}") }
  }

  forms
}
