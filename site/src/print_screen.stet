// Choosing what to print, above a preview of it.
import icons { Icon }
import ./party
import ./sheets { ShoppingSheet, Slip, SpendingReport }

table Sheets | label: Str {
  everything | "Slips and shopping list"
  slips      | "Packing slips only"
  shopping   | "Shopping list only"
  spending   | "Spending report"
}

var chosen = Sheets.everything
var is_one_to_a_page = false

pub view PrintScreen() {
  <section class="panel controls">
    <h2>"Print"</h2>
    <div class="choices">
      <label>
        "Occasion"
        <input
          placeholder="Such as Winter Social"
          value={party.setup.occasion}
          on.change={name_occasion(value)}
        />
      </label>
      <label>
        "What to print"
        <select value={edit @chosen}>
          for choice in Sheets.all { <option value={choice.name}>{choice.label}</option> }
        </select>
      </label>
      <label>
        <input type="checkbox" checked={edit @is_one_to_a_page}/>"A whole page for each slip"
      </label>
      <button class="primary" on.click={print()}><Icon name={icons.printer}/>"Print these"</button>
    </div>
    <p class="muted">"The slips show no prices, so they can stay with the bags."</p>
  </section>
  <div class="sheets" class.one-to-a-page={@is_one_to_a_page}>
    if @chosen == :spending { <SpendingReport/> }
    if @chosen is :everything | :shopping { <ShoppingSheet/> }
    if @chosen is :everything | :slips {
      for at, bag in party.plan.bags { <Slip bag={bag} number={at + 1}/> }
    }
  </div>
}

fn name_occasion(name: Str) { party.enter(setup => setup.occasion = name.trim()) }

// The click may have just ended an edit of the occasion, which has to be drawn first.
action print() {
  skip if running

  await next_draw()
  Window.print()
}
