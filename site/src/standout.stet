// Noticing when one large donation is what keeps the bags from matching.
import ./filling
import ./moves { Pick }
import ./plan { Plan }
import ./setup { GiftId, Money, PersonId }

// A bag stands out if it's ahead of the middle one by more than this share of that one's value.
const percent_ahead = 20

pub data Standout { who: PersonId, gift: GiftId, lead: Money }

// The fullest bag, if it stands out even after the shopping, and the thing whose removal would
// bring it nearest the others. It's only a suggestion, since a donation is meant to be given.
pub fn find(plan: Plan) -> Standout? {
  // After a move by hand, the cure for an uneven bag is to share things out again.
  if plan.bags.any(bag => bag.items.any(item => item.is_pinned)) { return none }

  setup = plan.setup
  fullest = try plan.bags.max_by(bag => bag.value(setup))
  middle = plan.bags.map(bag => bag.value(setup)).sorted()[(plan.bags.size - 1) / 2]
  lead = fullest.value(setup) - middle
  if middle == 0 or fullest.is_packed or lead * 100 <= middle * percent_ahead { return none }

  // Taking out something worth twice the lead would leave the bag as far behind as it was ahead.
  removable = fullest.items.filter(item => {
    gift = setup.gifts[item.gift]
    fullest.shortfall(setup, gift.kind) < 0 and 0 < gift.value < lead * 2
  })

  item = try removable.min_by(item => (lead - setup.value_of(item.gift)).abs())
  Standout { who: fullest.owner, gift: item.gift, lead }
}

// Pins the thing on the spare list, and shares out the rest again.
pub fn set_aside(plan: Plan, standout: Standout) -> Plan {
  moved = moves.move(plan, Pick { place: :bag(standout.who), gift: standout.gift }, :spare)
  filling.fill(plan.setup, moved.layout())
}
