// Telling words from the marks around them.
import text_search
import unicode

// Cuts text into its words, and the single spaces and marks around them.
pub fn tokens_of(text: Str) -> List<Text> {
  var tokens = List<Text>(), word = ""
  for c in text.chars {
    if is_in_word(c) {
      word.push_char(c)
    } else {
      if not word.is_empty() { tokens.push(replace(edit word, "")) }
      tokens.push("{c}")
    }
  }

  if not word.is_empty() { tokens.push(word) }
  tokens
}

// All but letters and digits are marks, even the unseen character that colors an emoji.
pub fn is_in_word(c: Char) -> Bool {
  unicode.is_word_char(c) and not unicode.is_default_ignorable(c)
}

pub fn is_picture(c: Char) -> Bool { unicode.category(c) == :other_symbol }

// The figure, en and em dashes, the horizontal bar and the minus sign.
pub fn is_dash(c: Char) -> Bool { c is '\u{2012}'..='\u{2015}' | '\u{2212}' }

pub fn is_hyphen(c: Char) -> Bool { not is_dash(c) and text_search.fold("{c}") == "-" }

// Lowercase words with one space between them.
pub fn plain_words(text: Str) -> Text {
  folded = text_search.fold(text)
  unicode.split_where(folded, c => not is_in_word(c)).filter(word => not word.is_empty()).join(" ")
}
