// What really happened at the shop. Nothing here moves anything that's already on the table.
import ./arrival
import ./bag { Bag, Layout, copies, differ_only_in_lists, pins }
import ./filling
import ./plan { Plan }
import ./setup { Gift, GiftId, Money, PersonId, Receipt, ReceiptId, Setup }
import ./shopping
import ./stock
import ./wording { counted, names_of }

part spending_proofs

// The plan after a change, and the bags as they'd be if the rest of the list had been left alone.
pub data Outcome { plan: Plan, left_alone: List<Bag> }

// Says what was added to the list and what was dropped from it, if anything was.
pub fn Outcome.news(self) -> Text? {
  added = listed_only_in(@plan.setup, @plan.bags, @left_alone)
  dropped = listed_only_in(@plan.setup, @left_alone, @plan.bags)
  var sentences = List<Text>()
  if not added.is_empty() { sentences.push("Added to the list: {added.join("; ")}.") }
  if not dropped.is_empty() {
    sentences.push("Dropped from the list: {dropped.join("; ")}.")
  }

  if sentences.is_empty() { none } else { sentences.join(" ") }
}

// More names than this would hide the gifts in a notice.
const max_named = 6

// Such as "Lip balm × 2 for Ruth, Walter", for each gift.
fn listed_only_in(setup: Setup, bags: [Bag], others: [Bag]) -> List<Text> {
  var found = List<Text>()
  for id, gift in setup.gifts {
    var count = 0, owners = List<PersonId>()
    for at, bag in bags {
      more = copies(bag.to_buy, id) - copies(others[at].to_buy, id)
      if more <= 0 { continue }
      count += more
      owners.push(bag.owner)
    }

    if count == 0 { continue }
    whom = if owners.size > max_named { "{owners.size} bags" } else { names_of(setup, owners) }
    found.push("{counted(gift.name, count)} for {whom}")
  }

  found
}

pub fn record(plan: Plan, receipt: Receipt) -> Outcome {
  require plan.setup.gifts.has(receipt.gift)
  claim result.plan.setup.differs_only_in_receipts(plan.setup)
  claim result.plan.setup.receipts.values() == plan.setup.receipts.values() + [receipt]
  claim result.plan.setup.cents_spent() == plan.setup.cents_spent() + receipt.paid.units
  claim arrival.have_only_gained(result.plan.setup, plan.bags, result.plan.bags, receipt.gift)
  claim every id, _ in plan.setup.gifts {
    copies(result.plan.spare, id) >= copies(plan.spare, id)
      and pins(result.plan.spare, id) == pins(plan.spare, id)
  }

  var setup = copy plan.setup
  setup.add_receipt(receipt)
  bags = arrival.deliver(setup, plan.bags, receipt.gift, receipt.count)
  layout = Layout { bags, spare: plan.spare }
  proof still_fits(plan, setup, layout, receipt.gift)
  outcome = outcome_of(setup, layout)
  proof only_gains(plan, layout, outcome.plan, receipt.gift)
  outcome
}

// Marks a gift as one that we can't buy more of, and takes it off the list.
pub fn sell_out(plan: Plan, id: GiftId) -> Outcome {
  claim identical(result.plan.setup, Setup { ..plan.setup, gifts: result.plan.setup.gifts })
  claim every other, gift in plan.setup.gifts {
    result.plan.setup.gifts.get(other)
      == if other == id { Gift { ..gift, is_for_sale: false } } else { gift }
  }

  claim has_same_table(result.plan, plan)

  var setup = copy plan.setup
  if edit setup.gifts.get(id) is some(gift) { gift.is_for_sale = false }
  bags = plan.bags.map(bag => Bag { ..bag, to_buy: bag.to_buy.filter(item => item.gift != id) })
  layout = Layout { bags, spare: plan.spare }
  proof same_table_fits(plan, setup, layout)
  outcome = outcome_of(setup, layout)
  proof table_is_the_same(plan, outcome.plan)
  outcome
}

// A new amount works out the list again, as a swap does. A new payer leaves it alone.
pub fn correct(plan: Plan, id: ReceiptId, paid: Money, payer: Text) -> Outcome {
  require plan.setup.receipts.has(id) and paid >= 0
  claim result.plan.setup.differs_only_in_receipts(plan.setup)
  claim result.plan.setup.receipts.keys() == plan.setup.receipts.keys()
  claim every other, was in plan.setup.receipts {
    result.plan.setup.receipts[other]
      == if other == id { Receipt { ..was, paid, payer } } else { was }
  }

  claim result.plan.setup.cents_spent()
    == plan.setup.cents_spent() - plan.setup.receipts[id].paid.units + paid.units
  claim has_same_table(result.plan, plan)

  var setup = copy plan.setup
  earlier = plan.setup.receipts[id]
  setup.receipts[id] = Receipt { ..earlier, paid, payer }
  layout = plan.layout()
  prove every gift: GiftId { setup.count_bought(gift) == plan.setup.count_bought(gift) }
  prove stock.fits(setup, layout)
  after = if paid == earlier.paid { Plan(setup, layout) } else { filling.shop_again(setup, layout) }
  prove every gift: GiftId {
    stock.in_bags(after.bags, gift) == stock.in_bags(plan.bags, gift)
  }

  Outcome { plan: after, left_alone: plan.bags }
}

// Whether every bag has the same things and the same tick, and the spare list has the same things.
pub spec fn has_same_table(after: Plan, before: Plan) -> Bool {
  differ_only_in_lists(after.bags, before.bags) and every id, _ in before.setup.gifts {
    copies(after.spare, id) == copies(before.spare, id)
      and pins(after.spare, id) == pins(before.spare, id)
  }
}

// Makes a plan of `layout`, changing its list only as far as the money calls for.
fn outcome_of(setup: Setup, layout: Layout) -> Outcome {
  claim identical(result.plan.setup, setup)
  claim if stock.fits(setup, layout) {
    differ_only_in_lists(result.plan.bags, layout.bags)
      and every id, _ in setup.gifts { pins(result.plan.spare, id) == pins(layout.spare, id) }
  }

  kept = Layout { ..layout, bags: shopping.keep_to_list(setup, layout.bags) }
  Outcome { plan: Plan(setup, kept), left_alone: layout.bags }
}
