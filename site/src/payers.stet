// Who paid for what, for the treasurer.
import unicode
import ./setup { Money, Receipt, Setup, committee }

// The name to record for what was typed as a payer.
pub fn read(typed: Str) -> Text {
  name = unicode.trim(typed)
  if name.is_empty() { committee } else { name }
}

// Names that differ only in capitals or surrounding spaces are one payer.
fn key_of(receipt: Receipt) -> Text { unicode.name_key(receipt.payer) }

pub data Payer { name: Text, paid: Money }

// Everyone who has paid, in order of first purchase, and spelled as in that one.
pub fn totals(setup: Setup) -> Map<Text, Payer> {
  claim result.values().sum(payer => payer.paid.units) == setup.cents_spent()
  claim every _, receipt in setup.receipts { result.has(key_of(receipt)) }
  claim every name, payer in result {
    payer.paid.units == cents_paid_by(setup.receipts.values(), name)
  }

  var found = Map<Text, Payer>()
  receipts = setup.receipts.values()
  for at, receipt in receipts {
    invariant every name: Text {
      (found.get(name)?.paid.units else 0) == cents_paid_by(receipts[..at], name)
    }

    edit payer = found.get_or_insert(key_of(receipt), Payer { name: receipt.payer, paid: 0 })
    payer.paid += receipt.paid
  }

  found
}

spec fn cents_paid_by(receipts: [Receipt], name: Text) -> Int {
  receipts.sum(receipt => if key_of(receipt) == name { receipt.paid.units } else { 0 })
}

// The name that a purchase's payer goes by in `totals`.
pub fn name_in(totals: Map<Text, Payer>, receipt: Receipt) -> Text { totals[key_of(receipt)].name }
