// The forms for recording a purchase and for correcting one.
import widgets/toasts
import ./amount_text
import ./forms { FormDialog, Problem, problems }
import ./party
import ./payers
import ./setup { GiftId, Money, Receipt, ReceiptId, committee, max_count }
import ./shopping_list
import ./spending
import ./wording { counted, dollars }

// The form's fields, as they were typed.
data Draft { gift: Text = "", count: Text = "1", paid: Text = "", payer: Text = "" }

fn no_gift() -> Problem {
  Problem { field: "receipt-gift", message: "Choose what was bought." }
}

fn read_draft(draft: Draft) -> Receipt {
  gift = party.setup.gifts.keys().first_where(id => "{Int(id)}" == draft.gift) else fail no_gift()
  count = read_count(draft.count) else fail Problem {
    field: "receipt-count",
    message: "Enter how many, as a whole number from 1 to 999.",
  }

  Receipt { gift, count, paid: read_paid(draft.paid), payer: payers.read(draft.payer) }
}

fn read_count(text: Str) -> Int? {
  count = try text.trim().to_int()
  if 1 <= count <= max_count { count } else { none }
}

fn read_paid(text: Str) -> Money {
  amount_text.read(text) else fail Problem {
    field: "receipt-paid",
    message: "Enter the total paid in dollars, such as 12 or 12.98, up to 999999.99.",
  }
}

fn save(draft: Draft) {
  receipt = read_draft(draft)
  bought = counted(party.setup.gifts[receipt.gift].name, receipt.count)
  party.spend(plan => {
    // Another tab may have just removed it.
    if not plan.setup.gifts.has(receipt.gift) { fail no_gift() }
    spending.record(plan, receipt)
  })

  toasts.show("Recorded {bought} for {dollars(receipt.paid)}.", kind: :success, duration: 2s)
}

fn draft_for(listed: GiftId?) -> Draft {
  rows = shopping_list.rows(party.plan)
  row = rows.first_where(other => other.gift == listed) else return Draft {}
  Draft { gift: "{Int(row.gift)}", count: "{row.count}", paid: "{row.total}" }
}

// For a gift on the shopping list, it starts filled in from that row.
pub view RecordForm(listed: GiftId?, on.close) {
  var draft = draft_for(listed)
  live form = problems()

  fn submit() {
    save(@draft)
    on.close()
  }

  <FormDialog
    title="Record a purchase"
    problem={@form.shown}
    submit_label="Record"
    on.submit={@form.attempt(() => submit())}
    on.close={on.close()}
  >
    <label>
      "What was bought"
      <select id="receipt-gift" autofocus value={edit @draft.gift}>
        <option value="">"Choose…"</option>
        for id, gift in party.setup.gifts key id { <option value="{Int(id)}">{gift.name}</option> }
      </select>
    </label>
    <label>
      "How many"
      <input id="receipt-count" inputmode="numeric" autocomplete="off" value={edit @draft.count}/>
    </label>
    <Payment draft={edit @draft}/>
  </FormDialog>
}

fn save_correction(id: ReceiptId, seen: Receipt, draft: Draft) {
  // An older plan's amount may be more than can be typed, and its payer can still be corrected.
  paid = if draft.paid == "{seen.paid}" { seen.paid } else { read_paid(draft.paid) }
  payer = payers.read(draft.payer)
  party.spend(plan => {
    if plan.setup.receipts.get(id) != seen {
      fail Problem {
        field: "receipt-paid",
        message: "This purchase has been changed in another window. Cancel, and open it again.",
      }
    }

    spending.correct(plan, id, paid, payer)
  })
}

// `seen` is the purchase as it was when the form was opened.
pub view CorrectionForm(id: ReceiptId, seen: Receipt, on.close) {
  var bought = counted(party.setup.gifts[seen.gift].name, seen.count)
  var draft = Draft { paid: "{seen.paid}", payer: seen.payer }
  live form = problems()

  fn submit() {
    save_correction(id, seen, @draft)
    on.close()
  }

  <FormDialog
    title="Correct this purchase"
    problem={@form.shown}
    submit_label="Save"
    on.submit={@form.attempt(() => submit())}
    on.close={on.close()}
  >
    <p>{@bought}</p>
    <Payment draft={edit @draft}/>
  </FormDialog>
}

view Payment(edit draft: Draft) {
  <label>
    "Total paid ($)"
    <input id="receipt-paid" inputmode="decimal" autocomplete="off" value={edit @draft.paid}/>
  </label>
  <label>
    "Who paid" <input placeholder={committee} autocomplete="off" value={edit @draft.payer}/>
  </label>
}
