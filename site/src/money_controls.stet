// The Budget and Stop at fields, and the figures beside them.
import unicode
import ./amount_text
import ./budgeting
import ./party
import ./setup { Budget }
import ./wording { dollars }

pub view MoneyControls() {
  var is_refused = false
  var is_stop_refused = false
  live spent = party.setup.spent()

  // A refusal is about the last entry, and is out of date once anything else has happened.
  task forget_refusals {
    restart on party.plan

    (@is_refused, @is_stop_refused) = (false, false)
  }

  fn set_budget(typed: Str) {
    budget = amount_text.read(typed)
    @is_refused = budget is none
    if budget is some(amount) { party.enter(setup => setup.budget = amount) }
  }

  fn set_stop_at(typed: Str) {
    amount = amount_text.read(typed)
    @is_stop_refused = amount is none and not unicode.trim(typed).is_empty()
    if not @is_stop_refused { party.change(plan => budgeting.set_stop_at(plan, amount)) }
  }

  <div class="budget">
    <AmountField
      label="Budget"
      amount={party.setup.budget}
      on.change={set_budget(value)}
      on.enter={@is_refused = false}
    />
    <AmountField
      label="Stop at"
      amount={party.setup.stop_at}
      on.change={set_stop_at(value)}
      on.enter={@is_stop_refused = false}
    />
    <dl>
      if not party.setup.receipts.is_empty() {
        <div><dt>"Spent"</dt><dd>{dollars(@spent)}</dd></div>
      }
      <div><dt>"To buy"</dt><dd>{dollars(party.plan.cost())}</dd></div>
      if @spent > party.setup.budget {
        <div class="danger">
          <dt>"Overspent"</dt><dd>{dollars(@spent - party.setup.budget)}</dd>
        </div>
      } else {
        <div><dt>"Left over"</dt><dd>{dollars(party.plan.money_left())}</dd></div>
      }
    </dl>
    if @is_refused {
      <p class="danger" role="alert">
        "Enter the budget in dollars, such as 75 or 75.50, up to 999999.99."
      </p>
    }
    if @is_stop_refused {
      <p class="danger" role="alert">
        "Enter what a bag should stop at in dollars, such as 25 or 23.50, up to 999999.99, or leave it blank."
      </p>
    }
  </div>
}

// A refused entry is put back to `amount`. Entering that again is no change, so `on.enter` says
// when Enter is pressed, before any change is sent.
view AmountField(label: Str, amount: Budget?, on.change: Text, on.enter) {
  <label>
    {label}
    <span class="input">
      <span aria-hidden="true">"$"</span>
      <input
        inputmode="decimal"
        aria-label={label}
        value={if amount is some(given) { "{given}" } else { "" }}
        on.change={on.change(value)}
        on.keydown.enter={on.enter()}
      />
    </span>
  </label>
}
