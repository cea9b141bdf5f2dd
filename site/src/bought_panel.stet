// The purchases that have been made, from the oldest to the newest, and who paid for them.
import ./party
import ./payers
import ./setup { ReceiptId }
import ./wording { counted, dollars }

pub view BoughtPanel() {
  live totals = payers.totals(party.setup)

  <section class="panel" tabindex="-1">
    <h2>"Already bought"</h2>
    <ul class="list bought">
      for id, receipt in party.setup.receipts key id {
        name = party.setup.gifts[receipt.gift].name
        <li>
          <div>
            {counted(name, receipt.count)}
            <small>"{dollars(receipt.paid)}, paid by {payers.name_in(@totals, receipt)}"</small>
          </div>
          <button class="small" aria-label="{name} wasn’t bought" on.click={mark_not_bought(id)}>
            "Not bought after all"
          </button>
        </li>
      }
    </ul>
  </section>
  <section class="panel">
    <h2>"Who paid"</h2>
    <dl class="payers">
      for name, payer in @totals key name {
        <div><dt>{payer.name}</dt><dd>{dollars(payer.paid)}</dd></div>
      }
    </dl>
  </section>
}

fn mark_not_bought(id: ReceiptId) { party.enter(setup => setup.remove_receipt(id)) }
