// The party that's being planned. It's saved in the browser, and each change can be undone.
import storage
import extra/undo
import widgets/toasts
import ./example
import ./filling
import ./moves
import ./plan { Plan }
import ./setup { Setup }

var history = undo.History<Plan>.new(max_steps: 100)

// Undoing past another tab's change would erase it.
live store = storage.slot(
  "gift-bags",
  filling.fill(example.winter_social()),
  on.outside_change: @history.clear(),
)

pub live plan = @store.value
pub live setup = @plan.setup
pub live is_unreadable = @store.is_unreadable
pub live can_undo = @history.can_undo()
pub live can_redo = @history.can_redo()

// Replaces the plan, as one step to undo.
pub fn change<E>(next: pure fn(Plan) -> Plan fails E) fails E {
  remember(@store.change(plan => replace(edit plan, next(plan))))
}

// Puts another party in this one's place.
pub fn switch_to(other: Plan) {
  before = copy @plan
  @store.set(other)
  @history.record(before)
}

// Changes what has been entered, and fills the bags to match. Returns what `make_change` does.
pub fn enter<R: Owned>(make_change: pure fn(edit Setup) -> R) -> R {
  (before, answer) = @store.change(plan => {
    var entered = copy plan.setup
    outcome = make_change(edit entered)
    (replace(edit plan, filling.refill(plan, entered)), outcome)
  })

  remember(before)
  answer
}

fn remember(take before: Plan) {
  names = moves.to_repack(before, @plan).map(who => copy @setup.people[who].name)
  if not names.is_empty() {
    toasts.show(
      "Packed bags have changed. Please repack for {names.join(", ")}.",
      kind: :warning,
      duration: 10s,
    )
  }

  if before != @plan { @history.record(before) }
}

pub fn undo() {
  var shown = copy @plan
  if @history.undo(edit shown) { @store.set(shown) }
}

pub fn redo() {
  var shown = copy @plan
  if @history.redo(edit shown) { @store.set(shown) }
}
