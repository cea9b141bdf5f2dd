// What was saved before purchases were recorded, when each gift only counted how many were bought.
part of setup

data GiftV1 {
  name: Text,
  kind: KindId,
  value: Price,
  donated: Count = 0,
  bought: Int = 0,
  is_for_sale: Bool = true,
  contains: List<Text> = [],
} where bought >= 0

data SetupV1 {
  occasion: Text = "",
  budget: Budget = 0,
  kinds: Map<KindId, Kind> = Map(),
  gifts: Map<GiftId, GiftV1> = Map(),
  people: Map<PersonId, Person> = Map(),
}

pub SetupV1 is Json

// Each gift that was bought becomes one purchase by the committee, at its worth.
fn with_receipts(was: SetupV1) -> Setup {
  var gifts = Map<GiftId, Gift>(), receipts = Map<ReceiptId, Receipt>()
  for id, gift in was.gifts {
    GiftV1 { name, kind, value, donated, bought, is_for_sale, contains } = gift
    gifts[id] = Gift { name, kind, value, donated, is_for_sale, contains }
    if bought == 0 { continue }

    // Only a damaged file has enough to overflow, and reading it as a Plan then refuses it.
    paid = Money.units(value.units.checked_mul(bought) else Int.max_value())
    receipts[ReceiptId(receipts.size + 1)] = Receipt { gift: id, count: bought, paid }
  }

  Setup {
    occasion: was.occasion,
    budget: was.budget,
    kinds: was.kinds,
    gifts,
    people: was.people,
    receipts,
  }
}
