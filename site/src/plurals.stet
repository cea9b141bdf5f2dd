// Guessing an English word's singular or plural. The words are plain ones, from `plain_words`, and
// a phrase changes only at its end.
import unicode

// How the words end that don't just add "s" or turn "y" into "ies". Most are spelled out, since a
// rule for every "oes" would find "shoes" in "shortbread".
const odd_endings: List<(Text, Text)> = [
  ("ch", "ches"), ("sh", "shes"), ("ss", "sses"), ("x", "xes"), ("quiz", "quizzes"),
  ("domino", "dominoes"), ("mango", "mangoes"), ("potato", "potatoes"), ("tomato", "tomatoes"),
  ("half", "halves"), ("knife", "knives"), ("leaf", "leaves"), ("loaf", "loaves"),
  ("scarf", "scarves"), ("cactus", "cacti"), ("mouse", "mice"),
]

// A shorter word, such as "gas", isn't taken for a plural in "s".
const min_plural_bytes = 4

// The word, and guesses at its other number. A wrong guess, such as "cooky", seldom finds anything.
// No "s" is added, since a search for "nut" finds "nuts" anyway.
pub fn forms_of(word: Str) -> List<Text> {
  var forms: List<Text> = [word]
  for (one, many) in odd_endings {
    if word.strip_suffix(one) is some(stem) { forms.push("{stem}{many}") }
    if word.strip_suffix(many) is some(stem) { forms.push("{stem}{one}") }
  }

  if word.size >= min_plural_bytes and word.strip_suffix("s") is some(stem) and takes_s(stem) {
    forms.push(stem)
  }

  if word.strip_suffix("ies") is some(stem) and takes_ies(stem) { forms.push("{stem}y") }
  if word.strip_suffix("y") is some(stem) and takes_ies(stem) { forms.push("{stem}ies") }
  forms
}

// Whether adding "s" could make this word's plural. No plural ends in "ss", so "chess" isn't that
// of "ches", which would be found in "peaches".
pub fn takes_s(word: Str) -> Bool { not word.ends_with("s") }

// Whether "y" and "ies" after this stem are a singular and its plural. After a single letter they
// aren't: "ties" and "bow ties" have lost no "y", and "ty" would be found in "party".
fn takes_ies(stem: Str) -> Bool {
  (_, last_word) = unicode.split_suffix_where(stem, c => c != ' ')
  not stem.is_empty() and last_word.char_count() != 1
}

expect forms_of("nuts") == ["nuts", "nut"] and forms_of("gas") == ["gas"]
expect forms_of("chess") == ["chess", "chesses"] and forms_of("fry") == ["fry", "fries"]
expect forms_of("fries") == ["fries", "frie", "fry"]
expect forms_of("bow ties") == ["bow ties", "bow tie"]
