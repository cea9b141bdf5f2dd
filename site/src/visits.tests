// Ways to open the page and read it back, for the page tests.
import json
import test_tabs { BrowserTab, css, open_blank_tab, open_tab, role }
import ./filling
import ./helpers { tea_party }
import ./plan { Plan }
import ./setup { Setup }

pub fn open_with(party: Setup) -> BrowserTab { open_plan(filling.fill(party)) }

pub fn open_plan(plan: Plan) -> BrowserTab {
  tab = open_blank_tab()
  tab.visit("/")
  tab.store(:local, "gift-bags", json.encode(plan))
  tab.reload()
  tab
}

pub fn open_tea_party(screen: Str) -> BrowserTab {
  tab = open_with(tea_party())
  go_to(tab, screen)
  tab
}

pub fn guests(count: Int) -> List<Text> { List.filled_by(count, at => "Guest {at + 1}") }

// A plan of our own that has these people, on the People screen.
pub fn start_our_own(names: Str) -> BrowserTab {
  tab = open_tab("/")
  tab.click("Start our own")
  enter(tab, "Add names", names)
  tab
}

// Each row of someone's bag, without its picture.
pub fn contents(tab: BrowserTab, name: Str) -> List<Text> {
  rows = tab.texts(css("[aria-label=\"{name}’s bag\"] .thing"))
  rows.map(row => Text(row.cut(' ').1 else row))
}

// The spares that someone's bag offers to use.
pub fn offers(tab: BrowserTab, name: Str) -> List<Text> {
  tab.texts(css("[aria-label=\"{name}’s bag\"] .offer"))
}

// What the People screen says under someone's field.
pub fn remarks(tab: BrowserTab, name: Str) -> List<Text> {
  tab.texts(css("li:has([aria-label=\"Name of {name}\"]) small"))
}

// The warnings that are showing, without their buttons, from the oldest to the newest.
pub fn warnings(tab: BrowserTab) -> List<Text> {
  tab.texts(css(".toast[data-kind=warning]")).reversed().map(text => "{text.cut_last('.').0}.")
}

pub fn bag_values(tab: BrowserTab) -> List<Text> { tab.texts(css(".bag .value")) }

pub fn money_figures(tab: BrowserTab) -> List<Text> { tab.texts(css(".budget dl div")) }

// Each purchase under "Already bought", without its buttons.
pub fn bought(tab: BrowserTab) -> List<Text> { tab.texts(css(".bought li > div:first-child")) }

pub fn payer_totals(tab: BrowserTab) -> List<Text> { tab.texts(css(".payers div")) }

pub fn set_budget(tab: BrowserTab, amount: Str) { enter(tab, "Budget", amount) }

pub fn stop_at(tab: BrowserTab, amount: Str) { enter(tab, "Stop at", amount) }

pub fn go_to(tab: BrowserTab, screen: Str) { tab.click(role(:tab, screen)) }

// Picks from the Plan menu.
pub fn choose(tab: BrowserTab, item: Str) {
  tab.click("Plan")
  tab.click(role(:menuitem, item))
}

pub fn open_file(tab: BrowserTab, saved: [u8]) {
  choose(tab, "Open a saved copy")
  pick_file(tab, "plan.json", saved)
}

// "Open a saved copy" has to be showing.
pub fn pick_file(tab: BrowserTab, name: Str, saved: [u8]) {
  tab.add_file(name, "application/json", saved)
  tab.type(css("input[type=file]"), name)
}

// A gift's name, kind, number donated and worth, as they're typed.
pub type TypedGift = (Text, Text, Text, Text)

// This ends on the Gifts screen, with the form closed.
pub fn add_gifts(tab: BrowserTab, gifts: [TypedGift]) {
  open_gift_form(tab)
  for (name, kind, count, value) in gifts { add_gift(tab, name, kind, count, value) }
  tab.click("Close")
}

pub fn open_gift_form(tab: BrowserTab) {
  go_to(tab, "Gifts")
  tab.click("Add gifts")
}

// The form has to be open.
pub fn add_gift(tab: BrowserTab, name: Str, kind: Str, count: Str, value: Str) {
  tab.type("What is it?", name)
  tab.type("Kind", kind)
  tab.type("Number donated", count)
  tab.type("Worth each ($)", value)
  tab.click("Add this gift")
}

// Types into a field and presses Enter.
pub fn enter(tab: BrowserTab, field: Str, text: Str) {
  tab.type(field, text)
  tab.press("enter")
}

// Each row of the shopping list, without its buttons.
pub fn listed(tab: BrowserTab) -> List<Text> {
  tab.texts(css("tbody tr")).map(row => Text(row.cut_text(" Tick off").0))
}

// What's on the table, in each bag and then spare, from the Bags screen.
pub fn on_table(tab: BrowserTab) -> List<List<Text>> {
  go_to(tab, "Bags")
  bags = tab.texts(css(".bag h3"))
    .map(name => contents(tab, name).filter(row => not row.contains("to buy")))
  spare = tab.texts(css(".spare .name"))
  go_to(tab, "Shopping")
  bags + [spare]
}

// The example has to be showing, on the Bags screen.
pub fn swap_socks(tab: BrowserTab) {
  tab.click("Wool socks in Ruth’s bag")
  tab.click("Slipper socks in Mei’s bag")
}

pub fn shop_in_example() -> BrowserTab {
  tab = open_tab("/")
  go_to(tab, "Shopping")
  tab
}

// The Shopping screen has to be showing.
pub fn record(tab: BrowserTab, gift: Str, count: Str, paid: Str, payer: Str = "") {
  tab.click("Record a purchase")
  tab.type("What was bought", gift)
  tab.type("How many", count)
  tab.type("Total paid ($)", paid)
  tab.type("Who paid", payer)
  tab.click("Record")
}
