// How well the bags match, and the budget that decides it.
import ./chart { Chart }
import ./money_controls { MoneyControls }
import ./party
import ./standout
import ./tally { Summary }
import ./verdicts { Essentials, Suggestion }
import ./wording { dollars }

pub view Overview() {
  live summary = tally.summary(party.plan)

  <section class="panel overview" aria-label="Overview">
    <div class="stack">
      <h2>{headline(party.plan.bags.size, @summary)}</h2>
      <Essentials summary={@summary}/>
      if standout.find(party.plan) is some(found) { <Suggestion found={found}/> }
      <MoneyControls/>
    </div>
    <Chart fullest={@summary.fullest}/>
  </section>
}

fn headline(bags: Int, summary: Summary) -> Text {
  if bags == 1 { return "1 bag, worth {dollars(summary.fullest)}" }
  if summary.thinnest == summary.fullest {
    return "{bags} bags, each worth {dollars(summary.fullest)}"
  }

  "{bags} bags, from {dollars(summary.thinnest)} to {dollars(summary.fullest)}"
}
