// What goes on paper: a packing slip for each bag, the shopping list, and the spending report.
import ./bag { Bag }
import ./party
import ./payers
import ./setup { Money }
import ./shopping_list
import ./tally { Line }
import ./wording { counted, dollars }

pub view Slip(bag: Bag, number: Int) {
  live person = party.setup.people[bag.owner]
  live missing = tally.missing_from(party.setup, bag)

  <article class="sheet slip" aria-label="Slip for {@person.name}">
    <header>
      <h3>{@person.name}</h3>
      <p>
        <span>{party.setup.occasion}</span><span>"Bag {number} of {party.plan.bags.size}"</span>
      </p>
    </header>
    <ul class="ticks">
      for line in tally.lines(party.setup, bag.items) { <li>{line_text(line)}</li> }
      for line in tally.lines(party.setup, bag.to_buy) {
        <li><span>"{line_text(line)} " <em>"(to buy)"</em></span></li>
      }
    </ul>
    if not @missing.is_empty() {
      <p class="note">
        <b>"Still missing: "</b>
        {@missing.map(gap => counted(party.setup.kinds[gap.kind].name, gap.count)).join(", ")}
      </p>
    }
    if not @person.declines.is_empty() {
      <p class="note"><b>"Please leave out: "</b>{wording.declines_of(party.setup, @person)}</p>
    }
  </article>
}

fn line_text(line: Line) -> Text { counted(party.setup.gifts[line.gift].name, line.count) }

pub view ShoppingSheet() {
  live rows = shopping_list.rows(party.plan)
  live spare = tally.lines(party.setup, party.plan.spare)
  live spent = party.setup.spent()

  <article class="sheet shopping" aria-label="Shopping list">
    <header>
      <h3>"Shopping list"</h3>
      <p>{party.setup.occasion}</p>
    </header>
    if @rows.is_empty() { <p>"There’s nothing on the list."</p> }
    <ul class="ticks">
      for row in @rows {
        <li>
          <span>
            "{row.count} × {party.setup.gifts[row.gift].name}"
            <small>"{dollars(party.setup.value_of(row.gift))} each · {row.reason()}"</small>
          </span>
          <span class="amount">{dollars(row.total)}</span>
        </li>
      }
    </ul>
    <p class="total"><span>"Shopping total"</span><span>{dollars(party.plan.cost())}</span></p>
    <p class="note">
      "The budget is {dollars(party.setup.budget)}"
      if @spent > 0 { ", and {dollars(@spent)} has been spent already." } else { "." }
    </p>
    if not @spare.is_empty() {
      <p class="note"><b>"Spare: "</b>{@spare.map(line_text).join(", ")}</p>
    }
  </article>
}

pub view SpendingReport() {
  live totals = payers.totals(party.setup)
  live spent = party.setup.spent()
  live budget = party.setup.budget

  <article class="sheet report" aria-label="Spending report">
    <header>
      <h3>"Spending report"</h3>
      <p>{party.setup.occasion}</p>
    </header>
    if party.setup.receipts.is_empty() {
      <p>"Nothing has been bought yet."</p>
    } else {
      <h4>"Purchases"</h4>
      <ul class="sums purchases">
        for id, receipt in party.setup.receipts key id {
          <Sum amount={receipt.paid}>
            "{receipt.count} × {party.setup.gifts[receipt.gift].name}"
            <small>"Paid by {payers.name_in(@totals, receipt)}"</small>
          </Sum>
        }
      </ul>
      <h4>"Who paid"</h4>
      <ul class="sums payers">
        for name, payer in @totals key name { <Sum amount={payer.paid}>{payer.name}</Sum> }
      </ul>
    }
    <ul class="sums balance">
      <Sum amount={@spent}>"Spent"</Sum>
      <Sum amount={@budget}>"Budget"</Sum>
      if @spent > @budget {
        <Sum amount={@spent - @budget}>"Overspent"</Sum>
      } else {
        <Sum amount={@budget - @spent}>"Unspent"</Sum>
      }
    </ul>
  </article>
}

view Sum(amount: Money, children: view()) {
  <li><span>children()</span><span class="amount">{dollars(amount)}</span></li>
}
