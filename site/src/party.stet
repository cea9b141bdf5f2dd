// The party that's being planned. It's saved in the browser, and each change can be undone.
import json
import page
import storage
import extra/undo
import widgets/toasts
import ./bag { Layout }
import ./catalog
import ./example
import ./filling
import ./moves
import ./plan { Plan, Saved }
import ./refilling
import ./setup { Setup }
import ./spending { Outcome }
import ./warnings { Warning }
import ./wording { names_of }

const slot_key = "gift-bags"

// A plan, and the warnings about the change that led to it.
data Version { plan: Plan, raised: List<Warning> }

var history = undo.History<Version>.new(max_steps: 100)
var last_raised = List<Warning>()

live store = storage.slot(
  slot_key,
  filling.fill(example.winter_social()),
  on.outside_change: take_in_other_tab(),
)

pub live plan = @store.value
pub live setup = @plan.setup
pub live is_unreadable = @store.is_unreadable
pub live can_undo = @history.can_undo()
pub live can_redo = @history.can_redo()

task check_at_start { check_stored() }

fn take_in_other_tab() {
  // Undoing past another tab's change would erase it.
  @history.clear()
  check_stored()
}

fn check_stored() {
  if not @is_unreadable and Storage.get(:local, slot_key) is some(text) { check_opened(text) }
}

// Reading a plan takes out whatever breaks today's rules, so only its text says what was packed.
fn check_opened(text: Str) {
  if json.try_decode<Saved>(text) is some(saved) { ask_to_repack(saved.layout) }
}

// Puts a saved copy in this party's place. Returns false if the text isn't one.
pub fn open(text: Str) -> Bool {
  switch_to(json.try_decode<Plan>(text) else return false)
  check_opened(text)
  true
}

// Replaces the plan, as one step to undo.
pub fn change<E>(next: pure fn(Plan) -> Plan fails E) fails E {
  remember(@store.change(plan => replace(edit plan, next(plan))))
}

// The same, and says if the shopping list has had to change too.
pub fn spend<E>(next: pure fn(Plan) -> Outcome fails E) fails E {
  (before, news) = @store.change(plan => {
    outcome = next(plan)
    (replace(edit plan, outcome.plan), outcome.news())
  })

  remember(before)
  if news is some(text) { toasts.show(text, kind: :warning, duration: 10s) }
}

// Puts another party in this one's place.
pub fn switch_to(other: Plan) {
  before = copy @plan
  @store.set(other)
  record(before, [])
}

// Changes what has been entered, and fills the bags to match. Returns what `make_change` does.
pub fn enter<R: Owned>(make_change: pure fn(edit Setup) -> R) -> R {
  (before, answer) = @store.change(plan => {
    var entered = copy plan.setup
    outcome = make_change(edit entered)
    (replace(edit plan, refilling.refill(plan, entered)), outcome)
  })

  remember(before)
  answer
}

fn ask_to_repack(before: Layout) {
  owners = moves.to_repack(before, @plan)
  if not owners.is_empty() {
    toasts.show(
      "Packed bags have changed. Please repack for {names_of(@setup, owners)}.",
      kind: :warning,
      duration: 10s,
    )
  }
}

fn remember(take before: Plan) {
  ask_to_repack(before.layout())
  if before == @plan { return }
  raised = warnings_since(before.setup)
  warnings.show(raised)
  record(before, raised)
}

fn warnings_since(was: Setup) -> List<Warning> {
  var raised = List<Warning>()
  for id, gift in @setup.gifts {
    people = catalog.newly_suited(was, @setup, id)
    if people.is_empty() { continue }
    raised.push(Warning {
      id: page.uuid(),
      text: "{gift.name} can now go to {names_of(@setup, people)}.",
    })
  }

  raised
}

fn record(take before: Plan, take raised: List<Warning>) {
  @history.record(Version { plan: before, raised: @last_raised })
  @last_raised = raised
}

pub fn undo() {
  var shown = Version { plan: @plan, raised: @last_raised }
  if not @history.undo(edit shown) { return }
  warnings.take_away(@last_raised)
  restore(shown)
}

pub fn redo() {
  var shown = Version { plan: @plan, raised: @last_raised }
  if not @history.redo(edit shown) { return }
  warnings.show(shown.raised)
  restore(shown)
}

fn restore(version: Version) {
  @store.set(version.plan)
  @last_raised = version.raised
}
