// The shopping list as the shopper sees it, and ticking things off it.
import ./bag { copies }
import ./plan { Plan }
import ./setup { GiftId, Money, PersonId }

// All that's still to buy of one gift.
pub data Row {
  key gift: GiftId,
  count: Int,
  essential: Int,  // How many of them fill a gap. The rest even out value.
  total: Money,
  shares: List<(PersonId, Int)>,
}

pub fn Row.reason(self) -> Text {
  if @essential == @count { return "Essential" }
  if @essential == 0 { return "To even out" }
  "{@essential} essential, {@count - @essential} to even out"
}

// One row for each gift to buy, with the essentials at the top.
pub fn rows(plan: Plan) -> List<Row> {
  essentials = plan.bags.flat_map(bag => bag.reasons(plan.setup).essentials)
  var found = List<Row>()
  for id, gift in plan.setup.gifts {
    shares = plan.bags.map(bag => (bag.owner, copies(bag.to_buy, id))).filter(share => share.1 > 0)
    count = shares.sum(share => share.1)
    if count == 0 { continue }
    essential = copies(essentials, id)
    found.push(Row { gift: id, count, essential, total: gift.value * count, shares })
  }

  found.sorted_by(row => row.essential == 0)
}

// Each one goes into the bag that it was bought for, and the rest of the list stays as it is.
pub fn tick_off(plan: Plan, id: GiftId) -> Plan {
  claim if plan.setup.gifts.has(id) { identical(result, plan.with_bought(id)) }

  if plan.setup.gifts.has(id) { plan.with_bought(id) } else { plan }
}
