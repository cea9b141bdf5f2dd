// Taking apart what someone typed as a decline, into the things that it names.
import text_search
import unicode
import ./words { is_hyphen, is_in_word, is_picture, tokens_of }

const separators: List<Text> = ["and", "or", "&", "/", ",", ";"]

// The things that one entry names, as they were typed: "nuts or no wool" names nuts and wool.
// "Sugar free" may be a diet or a dislike, so it names both itself and sugar.
pub fn things_in(entry: Str) -> List<Text> {
  claim not result.is_empty()

  things = take_apart(entry)
  things + things.filter_map(avoided_by)
}

// What the diets in an entry do without: "sugar", for "no nuts, sugar-free".
pub fn avoided_in(entry: Str) -> List<Text> { take_apart(entry).filter_map(avoided_by) }

// What comes before a final "free", if a hyphen or a space joins them.
fn avoided_by(thing: Str) -> Text? {
  (unmarked, _) = unicode.split_suffix_where(thing, c => not is_in_word(c))
  (before, last) = unicode.split_suffix_where(unmarked, is_in_word)
  if text_search.fold(last) != "free" { return none }

  (joined, joint) = unicode.split_suffix_where(before, c => c.is_space() or is_hyphen(c))
  avoided = unicode.trim_where(joined, c => not is_in_word(c) and not is_picture(c))
  if joint.is_empty() or avoided.is_empty() { none } else { Text(avoided) }
}

// An entry that's nothing but separators stands for itself, so that it can be pointed out.
fn take_apart(entry: Str) -> List<Text> {
  var pieces = List<Text>(), piece = ""
  for token in tokens_of(entry) {
    if separators.any(separator => token.equals_no_case_ascii(separator)) {
      pieces.push(replace(edit piece, ""))
    } else {
      piece.add(token)
    }
  }

  pieces.push(piece)
  things = pieces.map(thing_in).filter(thing => not thing.is_empty())
  if things.is_empty() { [entry] } else { things }
}

// Drops a leading "no", unless that's all there is.
fn thing_in(piece: Str) -> Text {
  (_, from_first_word) = unicode.split_prefix_where(piece, c => not is_in_word(c))
  (first, rest) = unicode.split_prefix_where(from_first_word, is_in_word)
  has_no = first.equals_no_case_ascii("no") and not trimmed(rest).is_empty()
  trimmed(if has_no { rest } else { piece })
}

// "Salt-and-vinegar" and "No: nuts" leave a mark where they're cut.
fn trimmed(piece: Str) -> Str {
  unicode.trim_where(piece, c => c.is_space() or c is '-' | ':')
}

expect things_in("No salt-and-vinegar, no: nuts") == ["salt", "vinegar", "nuts"]
expect things_in("candy oranges or note cards") == ["candy oranges", "note cards"]
expect things_in("no") == ["no"] and things_in("and/or") == ["and/or"]
