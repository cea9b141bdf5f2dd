// Which screen is showing. They're in the order that the work is done.
import ./holding

pub table Screen | label: Str {
  people         | "People"
  gifts          | "Gifts"
  bags           | "Bags"
  shopping       | "Shopping"
  print          | "Print"
}

pub var current = Screen.bags

pub fn show(screen: Screen) {
  holding.let_go()
  @current = screen
}
