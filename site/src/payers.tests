import ./helpers { brittle, small_party }

// Each spelling, and who it is.
const spellings: List<(Text, Int)> = [
  ("Joan", 0), (" joan ", 0), ("JOAN\u{a0}", 0), ("Jo an", 1), ("Zoë", 2), ("ZOË", 2), ("Zoe", 3),
  ("", 4), ("  ", 4), ("committee", 4),
]

expect read(" Joan  Lee ") == "Joan  Lee" and read("") == "Committee" and read(" \t") == "Committee"

test "each payer has one total, in order of first purchase and spelled as in it" (
  payments: List<(u8, u16)>,
) {
  var party = small_party(), expected = List<(Int, Payer)>()
  for (pick, cents) in payments {
    (typed, who) = spellings[pick % spellings.size]
    paid = Money.units(cents)
    party.add_receipt(Receipt { gift: brittle, count: 1, paid, payer: read(typed) })
    match expected.find_where(entry => entry.0 == who) {
      some(at) => expected[at].1.paid += paid
      none => expected.push((who, Payer { name: read(typed), paid }))
    }
  }

  expect totals(party).values() == expected.map(entry => entry.1)
  expect party.spent() == Money.units(payments.sum(payment => Int(payment.1)))
}
