// The Budget and Stop at fields, and the figures beside them.
import unicode
import ./amount_text
import ./budgeting
import ./party
import ./setup { Budget }
import ./wording { dollars }

table Field | label: Str | refusal: Str {
  budget    | "Budget"   | "Enter the budget in dollars, such as 75 or 75.50, up to 999999.99."
  stop_at   | "Stop at"  | "Enter what a bag should stop at in dollars, such as 25 or 23.50, up to 999999.99, or leave it blank."
}

fn amount_in(field: Field) -> Budget? {
  match field {
    :budget => party.setup.budget
    :stop_at => party.setup.stop_at
  }
}

// Returns false if what was typed is refused.
fn set_amount(field: Field, typed: Str) -> Bool {
  amount = amount_text.read(typed)
  match field {
    :budget => {
      budget = amount else return false
      party.enter(setup => setup.budget = budget)
    }
    :stop_at => {
      if amount is none and not unicode.trim(typed).is_empty() { return false }
      party.change(plan => budgeting.set_stop_at(plan, amount))
    }
  }

  true
}

pub view MoneyControls() {
  var refused = Set<Field>()

  // A refusal is about the last entry, and is out of date once anything else has happened.
  task forget_refusals {
    restart on party.plan

    @refused.clear()
  }

  fn forget(field: Field) { _ = @refused.swap_remove(field) }

  <div class="budget">
    for field in Field.all {
      <AmountField
        label={field.label}
        amount={amount_in(field)}
        on.change={if set_amount(field, value) { forget(field) } else { @refused.add(field) }}
        on.enter={forget(field)}
      />
    }
    <Figures/>
    for field in Field.all {
      if @refused.has(field) { <p class="danger" role="alert">{field.refusal}</p> }
    }
  </div>
}

// A refused entry is put back to `amount`. Entering that again is no change, so `on.enter` says
// when Enter is pressed, before any change is sent.
view AmountField(label: Str, amount: Budget?, on.change: Text, on.enter) {
  <label>
    {label}
    <span class="input">
      <span aria-hidden="true">"$"</span>
      <input
        inputmode="decimal"
        aria-label={label}
        value={if amount is some(given) { "{given}" } else { "" }}
        on.change={on.change(value)}
        on.keydown.enter={on.enter()}
      />
    </span>
  </label>
}

view Figures() {
  live spent = party.setup.spent()

  <dl>
    if not party.setup.receipts.is_empty() {
      <div><dt>"Spent"</dt><dd>{dollars(@spent)}</dd></div>
    }
    <div><dt>"To buy"</dt><dd>{dollars(party.plan.cost())}</dd></div>
    if @spent > party.setup.budget {
      <div class="danger">
        <dt>"Overspent"</dt><dd>{dollars(@spent - party.setup.budget)}</dd>
      </div>
    } else {
      <div><dt>"Left over"</dt><dd>{dollars(party.plan.money_left())}</dd></div>
    }
  </dl>
}
