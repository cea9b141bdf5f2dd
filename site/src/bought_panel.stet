// The purchases that have been made, from the oldest to the newest, and who paid for them.
import ./party
import ./payers
import ./receipt_form { CorrectionForm }
import ./setup { GiftId, Receipt, ReceiptId, Setup }
import ./wording { counted, dollars }

pub view BoughtPanel() {
  var correcting: (ReceiptId, Receipt)? = none
  live totals = payers.totals(party.setup)
  live labels = labels_of(party.setup)

  <section class="panel" tabindex="-1">
    <h2>"Already bought"</h2>
    <ul class="list bought">
      for id, receipt in party.setup.receipts key id {
        label = @labels[id]
        <li>
          <div>
            {counted(party.setup.gifts[receipt.gift].name, receipt.count)}
            <small>"{dollars(receipt.paid)}, paid by {payers.name_in(@totals, receipt)}"</small>
          </div>
          <div class="row">
            <button
              class="small"
              aria-label="Correct {label}"
              on.click={@correcting = (id, receipt)}
            >
              "Correct"
            </button>
            <button class="small" aria-label="{label} wasn’t bought" on.click={mark_not_bought(id)}>
              "Not bought after all"
            </button>
          </div>
        </li>
      }
    </ul>
  </section>
  if @correcting is some((id, seen)) {
    <CorrectionForm key={id} id={id} seen={seen} on.close={@correcting = none}/>
  }
}

// What each purchase's buttons call it. A gift's later purchases are numbered, to tell them apart.
fn labels_of(setup: Setup) -> Map<ReceiptId, Text> {
  var labels = Map<ReceiptId, Text>(), counts = Map<GiftId, Int>()
  for id, receipt in setup.receipts {
    counts.get_or_insert(receipt.gift, 0) += 1
    (name, number) = (setup.gifts[receipt.gift].name, counts[receipt.gift])
    labels[id] = if number == 1 { name } else { "{name} (purchase {number})" }
  }

  labels
}

fn mark_not_bought(id: ReceiptId) { party.enter(setup => setup.remove_receipt(id)) }

pub view PayersPanel() {
  <section class="panel">
    <h2>"Who paid"</h2>
    <dl class="payers">
      for name, payer in payers.totals(party.setup) key name {
        <div><dt>{payer.name}</dt><dd>{dollars(payer.paid)}</dd></div>
      }
    </dl>
  </section>
}
