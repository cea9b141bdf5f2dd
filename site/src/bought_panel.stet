// The purchases that have been made, from the oldest to the newest.
import ./party
import ./setup { ReceiptId }
import ./wording { counted, dollars }

pub view BoughtPanel() {
  <section class="panel" tabindex="-1">
    <h2>"Already bought"</h2>
    <ul class="list bought">
      for id, receipt in party.setup.receipts key id {
        name = party.setup.gifts[receipt.gift].name
        <li>
          <div>
            {counted(name, receipt.count)}
            <small>"{dollars(receipt.paid)}, paid by {receipt.payer}"</small>
          </div>
          <button class="small" aria-label="{name} wasn’t bought" on.click={mark_not_bought(id)}>
            "Not bought after all"
          </button>
        </li>
      }
    </ul>
  </section>
}

fn mark_not_bought(id: ReceiptId) { party.enter(setup => setup.remove_receipt(id)) }
