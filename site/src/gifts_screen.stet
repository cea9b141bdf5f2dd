// What's on the table, and what could be bought.
import fields
import icons { Icon }
import extra/data_table
import ./gift_form { GiftForm }
import ./kinds_panel { KindsPanel }
import ./party
import ./setup { GiftId, Money, Setup }
import ./wording { dollars }

data Row {
  id: Int,
  name: Text,
  kind: Text,
  emoji: Text,
  contains: Text,
  donated: Int,
  bought: Int,
  value: Money,
  is_for_sale: Bool,
}

Row is fields.Fields

fn rows_of(setup: Setup) -> List<Row> {
  setup.gifts.map((id, gift) => Row {
    id: Int(id),
    name: gift.name,
    kind: setup.kinds[gift.kind].name,
    emoji: setup.kinds[gift.kind].emoji,
    contains: gift.contains.join(", "),
    donated: gift.donated,
    bought: setup.bought(id),
    value: gift.value,
    is_for_sale: gift.is_for_sale,
  })
}

type Editing = nothing | new_gift | gift(GiftId)

pub view GiftsScreen() {
  var editing = Editing.nothing
  live rows = rows_of(party.setup)

  <section class="panel">
    <header class="panel-top">
      <div>
        <h2>"What’s on the table?"</h2>
        <p class="total">
          "{@rows.sum(row => row.donated).with_noun("thing", "things")} donated, "
          "worth about {dollars(@rows.sum(row => row.value * row.donated))}."
        </p>
      </div>
      <button class="primary" on.click={@editing = :new_gift}>
        <Icon name={icons.plus}/>"Add gifts"
      </button>
    </header>
    if not @rows.is_empty() {
      <GiftTable rows={@rows} on.change={@editing = :gift(value)}/>
    }
    <p class="muted">"For something that you’d buy but nobody has given, add it with 0 donated."</p>
  </section>
  <KindsPanel/>
  match @editing {
    :nothing => {}
    :new_gift => <GiftForm id={none} on.close={@editing = :nothing}/>
    :gift(id) => <GiftForm id={id} on.close={@editing = :nothing}/>
  }
}

view GiftTable(rows: List<Row>, on.change: GiftId) {
  live columns = [
    data_table.column("name", "Gift", cell_class: "wrap"),
    data_table.column("kind", "Kind", cell_class: "wrap"),
    data_table.column("donated", "Donated"),
    data_table.column("value", "Worth each"),
    data_table.column("is_for_sale", "Can buy"),
    data_table.actions_column("Change", width: 64),
  ]
  live table = data_table.table(rows, row => "{row.id}", @columns)

  <data_table.Table table={@table} label="Gifts">
    view cell(row, field) {
      match field {
        "name" => <div>
          <b>{row.name}</b>
          if not row.contains.is_empty() {
            <div class="muted"><small>"with {row.contains}"</small></div>
          }
        </div>
        "kind" => "{row.emoji} {row.kind}"
        "donated" => if row.bought > 0 {
          "{row.donated} (+{row.bought} bought)"
        } else {
          "{row.donated}"
        }
        "value" => "{dollars(row.value)}"
        "is_for_sale" => if row.is_for_sale { "Yes" } else { "No" }
        else => <button
          class="ghost icon"
          aria-label="Change {row.name}"
          on.click={on.change(GiftId(row.id))}
        >
          <Icon name={icons.pencil}/>
        </button>
      }
    }
  </data_table.Table>
  if @table.page_count > 1 { <data_table.Footer table={@table}/> }
}
