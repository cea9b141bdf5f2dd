// What the page has to say about the bags, with a button where one would mend things.
import icons { Icon }
import ./budgeting
import ./party
import ./standout { Standout }
import ./tally { Summary }
import ./wording { dollars }

// Says whether any essential is missing, and what would mend that.
pub view Essentials(summary: Summary) {
  live over_budget = summary.missing - summary.not_for_sale

  if summary.missing == 0 {
    <p class="verdict success"><Icon name={icons.circle_check}/>"No essential is missing."</p>
  }
  if @over_budget > 0 {
    <p class="verdict warning">
      <Icon name={icons.triangle_alert}/>
      <span>
        "The budget leaves {@over_budget.with_noun("essential", "essentials")} missing. "
        <RaiseButton/>
      </span>
    </p>
  }
  if summary.not_for_sale > 0 {
    <p class="verdict warning">
      <Icon name={icons.triangle_alert}/>
      "There’s nothing suitable to buy for {summary.not_for_sale.with_noun("missing essential", "missing essentials")}."
    </p>
  }
}

view RaiseButton() {
  live offered = budgeting.budget_to_offer(party.plan)

  if @offered is some(enough) {
    <button class="link" on.click={party.enter(setup => setup.budget = enough)}>
      "Raise it to {dollars(enough)}"
    </button>
  }
}

pub view Suggestion(found: Standout) {
  <p class="verdict standout">
    <Icon name={icons.lightbulb}/>
    <span>
      "{party.setup.people[found.who].name}’s bag is {dollars(found.lead)} ahead of the middle one. "
      <button class="link" on.click={set_aside(found)}>
        "Keep {party.setup.gifts[found.gift].name} spare"
      </button>
    </span>
  </p>
}

fn set_aside(found: Standout) {
  // This is refused only if another tab has just moved the thing, and then the suggestion goes too.
  party.change(plan => standout.set_aside(plan, found)) catch _ {}
}
