// What really happened at the shop. Nothing here moves anything that's already on the table.
import ./arrival
import ./bag { Bag, Layout, copies, differ_only_in_purchases, pins }
import ./plan { Plan }
import ./setup { GiftId, Receipt, Setup }
import ./shopping
import ./stock

// The plan after a change, and the bags as they'd be if the rest of the list had been left alone.
pub data Outcome { plan: Plan, left_alone: List<Bag> }

pub fn record(plan: Plan, receipt: Receipt) -> Outcome {
  require plan.setup.gifts.has(receipt.gift)
  claim result.plan.setup.differs_only_in_receipts(plan.setup)
  claim result.plan.setup.receipts.values() == plan.setup.receipts.values() + [receipt]
  claim result.plan.setup.cents_spent() == plan.setup.cents_spent() + receipt.paid.units
  claim arrival.have_only_gained(result.plan.setup, plan.bags, result.plan.bags, receipt.gift)
  claim every id, _ in plan.setup.gifts {
    copies(result.plan.spare, id) >= copies(plan.spare, id)
      and pins(result.plan.spare, id) == pins(plan.spare, id)
  }

  var setup = copy plan.setup
  setup.add_receipt(receipt)
  bags = arrival.deliver(setup, plan.bags, receipt.gift, receipt.count)
  keep_to_list(setup, Layout { bags, spare: plan.spare })
}

fn keep_to_list(setup: Setup, layout: Layout) -> Outcome {
  claim identical(result.plan.setup, setup)
  claim if stock.fits(setup, layout) {
    differ_only_in_purchases(result.plan.bags, layout.bags)
      and every id, _ in setup.gifts { pins(result.plan.spare, id) == pins(layout.spare, id) }
  }

  kept = Layout { ..layout, bags: shopping.keep_to_list(setup, layout.bags) }
  proof stock.purchases_take_no_stock(setup, kept, layout)
  Outcome { plan: Plan(setup, kept), left_alone: layout.bags }
}
