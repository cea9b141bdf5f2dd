// How well the bags match, and the budget that decides it.
import browser
import icons { Icon }
import unicode
import ./amount_text
import ./bag { Bag, worth }
import ./budgeting
import ./party
import ./setup { Budget, Money }
import ./standout { Standout }
import ./tally { Summary }
import ./wording { dollars }

pub view Overview() {
  live summary = tally.summary(party.plan)

  <section class="panel overview" aria-label="Overview">
    <div class="stack">
      <h2>{headline(party.plan.bags.size, @summary)}</h2>
      <Essentials summary={@summary}/>
      if standout.find(party.plan) is some(found) { <Suggestion found={found}/> }
      <BudgetField/>
    </div>
    <Chart fullest={@summary.fullest}/>
  </section>
}

fn headline(bags: Int, summary: Summary) -> Text {
  if bags == 1 { return "1 bag, worth {dollars(summary.fullest)}" }
  if summary.thinnest == summary.fullest {
    return "{bags} bags, each worth {dollars(summary.fullest)}"
  }

  "{bags} bags, from {dollars(summary.thinnest)} to {dollars(summary.fullest)}"
}

// Says whether any essential is missing, and what would mend that.
pub view Essentials(summary: Summary) {
  live over_budget = summary.missing - summary.not_for_sale

  if summary.missing == 0 {
    <p class="verdict success"><Icon name={icons.circle_check}/>"No essential is missing."</p>
  }
  if @over_budget > 0 {
    <p class="verdict warning">
      <Icon name={icons.triangle_alert}/>
      <span>
        "The budget leaves {@over_budget.with_noun("essential", "essentials")} missing. "
        <RaiseButton/>
      </span>
    </p>
  }
  if summary.not_for_sale > 0 {
    <p class="verdict warning">
      <Icon name={icons.triangle_alert}/>
      "There’s nothing suitable to buy for {summary.not_for_sale.with_noun("missing essential", "missing essentials")}."
    </p>
  }
}

view RaiseButton() {
  live offered = budgeting.budget_to_offer(party.plan)

  if @offered is some(enough) {
    <button class="link" on.click={party.enter(setup => setup.budget = enough)}>
      "Raise it to {dollars(enough)}"
    </button>
  }
}

view Suggestion(found: Standout) {
  <p class="verdict standout">
    <Icon name={icons.lightbulb}/>
    <span>
      "{party.setup.people[found.who].name}’s bag is {dollars(found.lead)} ahead of the middle one. "
      <button class="link" on.click={set_aside(found)}>
        "Keep {party.setup.gifts[found.gift].name} spare"
      </button>
    </span>
  </p>
}

fn set_aside(found: Standout) {
  // This is refused only if another tab has just moved the thing, and then the suggestion goes too.
  party.change(plan => standout.set_aside(plan, found)) catch _ {}
}

pub view BudgetField() {
  var is_refused = false
  var is_stop_refused = false
  live spent = party.setup.spent()

  // A refusal is about the last entry, and is out of date once anything else has happened.
  task forget_refusals {
    restart on party.plan

    (@is_refused, @is_stop_refused) = (false, false)
  }

  fn set_budget(typed: Str) {
    budget = amount_text.read(typed, has_decimal_comma())
    @is_refused = budget is none
    if budget is some(amount) { party.enter(setup => setup.budget = amount) }
  }

  fn set_stop_at(typed: Str) {
    amount = amount_text.read(typed, has_decimal_comma())
    @is_stop_refused = amount is none and not unicode.trim(typed).is_empty()
    if not @is_stop_refused { party.change(plan => budgeting.set_stop_at(plan, amount)) }
  }

  <div class="budget">
    <AmountField
      label="Budget"
      amount={party.setup.budget}
      on.change={set_budget(value)}
      on.enter={@is_refused = false}
    />
    <AmountField
      label="Stop at"
      amount={party.setup.stop_at}
      on.change={set_stop_at(value)}
      on.enter={@is_stop_refused = false}
    />
    <dl>
      if not party.setup.receipts.is_empty() {
        <div><dt>"Spent"</dt><dd>{dollars(@spent)}</dd></div>
      }
      <div><dt>"To buy"</dt><dd>{dollars(party.plan.cost())}</dd></div>
      if @spent > party.setup.budget {
        <div class="danger">
          <dt>"Overspent"</dt><dd>{dollars(@spent - party.setup.budget)}</dd>
        </div>
      } else {
        <div><dt>"Left over"</dt><dd>{dollars(party.plan.money_left())}</dd></div>
      }
    </dl>
    if @is_refused {
      <p class="danger" role="alert">
        "Enter the budget in dollars, such as 75 or 75.50, up to 999999.99."
      </p>
    }
    if @is_stop_refused {
      <p class="danger" role="alert">
        "Enter what a bag should stop at in dollars, such as 25 or 23.50, up to 999999.99, or leave it blank."
      </p>
    }
  </div>
}

// A refused entry is put back to `amount`. Entering that again is no change, so `on.enter` says
// when Enter is pressed, before any change is sent.
view AmountField(label: Str, amount: Budget?, on.change: Text, on.enter) {
  <label>
    {label}
    <span class="input">
      <span aria-hidden="true">"$"</span>
      <input
        inputmode="decimal"
        aria-label={label}
        value={if amount is some(given) { "{given}" } else { "" }}
        on.change={on.change(value)}
        on.keydown.enter={on.enter()}
      />
    </span>
  </label>
}

// This goes by the browser's language, where `locale` would go by the page's.
pub fn has_decimal_comma() -> Bool {
  // Chromium can say "en-US@posix", which its own NumberFormat refuses.
  NumberFormat(navigator.language.cut('@').0).format(0.5).has(',')
}

// Above this many bags, there's no room for a name under each column.
const max_named_columns = 16

view Chart(fullest: Money) {
  <figure class="chart" class.crowded={party.plan.bags.size > max_named_columns}>
    <div class="plot" role="img" aria-label="The bags’ values, side by side">
      for bag in party.plan.bags { <Column bag={bag} fullest={fullest}/> }
    </div>
    <figcaption>
      <span><i class="on-hand"></i>"On the table"</span>
      <span><i class="to-buy"></i>"To buy"</span>
    </figcaption>
  </figure>
}

view Column(bag: Bag, fullest: Money) {
  live name = party.setup.people[bag.owner].name

  <div class="column" title="{@name}: {dollars(bag.value(party.setup))}">
    <div class="bar">
      <i class="to-buy" style.height="{percent(worth(party.setup, bag.to_buy), fullest)}%"></i>
      <i class="on-hand" style.height="{percent(worth(party.setup, bag.items), fullest)}%"></i>
    </div>
    <span>{@name}</span>
  </div>
}

fn percent(part: Money, whole: Money) -> F64 {
  if whole == 0 { 0.0 } else { F64(part.units * 1000 / whole.units) / 10.0 }
}
