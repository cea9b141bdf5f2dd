// What to buy, and what has been bought.
import fields
import icons { Icon }
import extra/data_table
import widgets/toasts
import ./bought_panel { BoughtPanel, PayersPanel }
import ./money_controls { MoneyControls }
import ./party
import ./plan { Plan }
import ./receipt_form { RecordForm }
import ./screens
import ./setup { GiftId, Money }
import ./shopping_list
import ./spending
import ./tally
import ./verdicts { Essentials }
import ./wording { counted, dollars, names_of }

data Row {
  id: Int,
  name: Text,
  people: Text,
  reason: Text,
  is_essential: Bool,
  count: Int,
  each: Money,
  total: Money,
}

Row is fields.Fields

fn rows_of(plan: Plan) -> List<Row> {
  shopping_list.rows(plan).map(listed => Row {
    id: Int(listed.gift),
    name: plan.setup.gifts[listed.gift].name,
    people: listed.shares
      .map(((who, count)) => counted(plan.setup.people[who].name, count))
      .join(", "),
    reason: listed.reason(),
    is_essential: listed.essential > 0,
    count: listed.count,
    each: plan.setup.value_of(listed.gift),
    total: listed.total,
  })
}

type Recording = nothing | anything | row(GiftId)

pub view ShoppingScreen() {
  var recording = Recording.nothing
  live rows = rows_of(party.plan)

  // What was bought isn't under the budget, whose message would push its buttons from under a
  // press.
  <div class="stack">
    <section class="panel" tabindex="-1">
      <header class="panel-top">
        <h2>"Shopping list"</h2>
        <button class="primary" on.click={@recording = :anything}>
          <Icon name={icons.receipt}/>"Record a purchase"
        </button>
      </header>
      <p class="muted">
        "Tick things off as they’re bought, and they’ll join the rest on the table. "
        "If the number, the price or the payer is different, record that instead."
      </p>
      <Offers/>
      if @rows.is_empty() {
        <p class="empty">"There’s nothing on the shopping list."</p>
      } else {
        <ShoppingTable rows={@rows} on.record={@recording = :row(value)}/>
        <p class="total">"Total " <b>{dollars(party.plan.cost())}</b></p>
      }
    </section>
    if not party.setup.receipts.is_empty() { <BoughtPanel/> }
  </div>
  <div class="stack">
    <section class="panel">
      <h2>"Money"</h2>
      <MoneyControls/>
      <Essentials summary={tally.summary(party.plan)}/>
      <p class="muted">
        "Essentials are bought first. What’s left brings the thinner bags up toward the fullest."
        if party.setup.stop_at is some(amount) {
          " Extras stop at {dollars(amount)} a bag, but a missing essential is still bought."
        }
      </p>
    </section>
    if not party.setup.receipts.is_empty() { <PayersPanel/> }
  </div>
  match @recording {
    :nothing => {}
    :anything => <RecordForm listed={none} on.close={@recording = :nothing}/>
    :row(id) => <RecordForm key={id} listed={id} on.close={@recording = :nothing}/>
  }
}

view Offers() {
  live owners = party.plan.bags
    .filter(bag => not tally.usable_spares(party.plan, bag).is_empty())
    .map(bag => bag.owner)

  if not @owners.is_empty() {
    <p class="offers warning">
      <Icon name={icons.lightbulb}/>
      <span>
        "A spare could fill a gap for {names_of(party.setup, @owners)}. "
        <button class="link" on.click={screens.show(:bags)}>"See the bags"</button>
      </span>
    </p>
  }
}

view ShoppingTable(rows: List<Row>, on.record: GiftId) {
  live columns = [
    data_table.column("name", "Gift", cell_class: "wrap"),
    data_table.column("count", "How many"),
    data_table.column("each", "Each"),
    data_table.column("total", "Cost"),
    data_table.actions_column("Tick off", width: 132),
  ]
  live table = data_table.table(rows, row => "{row.id}", @columns)

  <data_table.Table table={@table} label="Shopping list">
    view cell(row, field) {
      match field {
        "name" => <div class="what">
          <b>{row.name}</b>
          <span class="badge" class.success={row.is_essential}>{row.reason}</span>
          <small class="muted">"For {row.people}"</small>
        </div>
        "count" => "{row.count}"
        "each" => "{dollars(row.each)}"
        "total" => "{dollars(row.total)}"
        else => <div class="choices">
          <button aria-label="Tick off {row.name}" on.click={tick_off(GiftId(row.id), row.name)}>
            <Icon name={icons.check}/>"Tick off"
          </button>
          <button class="small" aria-label="Record {row.name}" on.click={on.record(GiftId(row.id))}>
            "Record…"
          </button>
          <button
            class="small"
            aria-label="Sold out of {row.name}"
            on.click={mark_sold_out(GiftId(row.id), row.name)}
          >
            "Sold out"
          </button>
        </div>
      }
    }
  </data_table.Table>
  if @table.page_count > 1 { <data_table.Footer table={@table}/> }
}

fn tick_off(id: GiftId, name: Str) {
  toasts.show("Ticked off {name}.", kind: :success, duration: 2s)
  party.change(plan => shopping_list.tick_off(plan, id))
}

fn mark_sold_out(id: GiftId, name: Str) {
  toasts.show("Marked {name} as sold out.", duration: 2s)
  party.spend(plan => spending.sell_out(plan, id))
}
