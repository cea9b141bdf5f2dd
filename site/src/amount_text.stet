// Reading the budget, Stop at or a total paid as someone typed it. Each is limited as a budget is.
// A number field does all of this but the dollar sign.
import browser
import unicode
import ./setup { Budget, Money }
import ./wording

pub fn read(typed: Str) -> Budget? { parse(typed, browser_has_decimal_comma()) }

// This goes by the browser's language, where `locale` would go by the page's.
fn browser_has_decimal_comma() -> Bool {
  // Chromium can say "en-US@posix", which its own NumberFormat refuses.
  NumberFormat(navigator.language.cut('@').0).format(0.5).has(',')
}

// Takes "75", "$75.50" and "1,000", or "75,50" in a language that has a decimal comma.
fn parse(typed: Str, has_decimal_comma: Bool) -> Budget? {
  plain = typed.chars.map(in_ascii).join("")
  number = unicode.trim(unicode.trim(plain).strip_prefix("$") else plain)
  pointed = if has_decimal_comma { number.replace(",", ".") } else { Text(number) }
  (whole, rest) = unicode.split_prefix_where(pointed, c => c is '0'..='9' | ',' | '+')

  // More than two decimals are refused, since "1.000" may be meant as a thousand.
  (decimals, _) = unicode.split_prefix_where(rest.strip_prefix(".") else "", c => c.is_digit())
  if decimals.size > 2 { return none }

  ungrouped = if is_grouped(whole) { whole.replace(",", "") } else { Text(whole) }
  Budget.of(try Money.read("{ungrouped}{rest}"))
}

// Other keyboards have their own digits and marks, and pasted text may have unseen characters.
fn in_ascii(c: Char) -> Text {
  if unicode.digit_value(c) is some(digit) { return "{digit}" }
  if unicode.is_default_ignorable(c) { return "" }
  match c {
    '\u{ff0e}' | '\u{66b}' => "."
    '\u{2212}' | '\u{ff0d}' => "-"
    else => "{c}"
  }
}

// Whether it has commas where thousands put them, as in 100,000 or India's 1,00,000.
fn is_grouped(whole: Str) -> Bool {
  groups = (whole.strip_prefix("+") else whole).split(',').list()
  [first, .., last] = groups else return false
  first.parse_digits(10) is some(1..=999)
    and not first.starts_with("0")
    and groups[1..].all(group => group.size is 2 | 3)
    and last.size == 3
}

test "any budget reads back, as the page shows it and as the field does" (budget: Budget) {
  expect parse(wording.dollars(budget), false) == budget
  expect parse("{budget}", each(false, true)) == budget
}

expect parse("\u{200e}$75", false) == 75 and parse("1,000e1", false) == 10_000
expect parse("$$75", false) is none and parse("75.5,0", false) is none
