// The bags' values, side by side.
import ./bag { Bag, worth }
import ./party
import ./setup { Money }
import ./wording { dollars }

// Above this many bags, there's no room for a name under each column.
const max_named_columns = 16

pub view Chart(fullest: Money) {
  <figure class="chart" class.crowded={party.plan.bags.size > max_named_columns}>
    <div class="plot" role="img" aria-label="The bags’ values, side by side">
      for bag in party.plan.bags { <Column bag={bag} fullest={fullest}/> }
    </div>
    <figcaption>
      <span><i class="on-hand"></i>"On the table"</span>
      <span><i class="to-buy"></i>"To buy"</span>
    </figcaption>
  </figure>
}

view Column(bag: Bag, fullest: Money) {
  live name = party.setup.people[bag.owner].name

  <div class="column" title="{@name}: {dollars(bag.value(party.setup))}">
    <div class="bar">
      <i class="to-buy" style.height="{percent(worth(party.setup, bag.to_buy), fullest)}%"></i>
      <i class="on-hand" style.height="{percent(worth(party.setup, bag.items), fullest)}%"></i>
    </div>
    <span>{@name}</span>
  </div>
}

fn percent(part: Money, whole: Money) -> F64 {
  if whole == 0 { 0.0 } else { F64(part.units * 1000 / whole.units) / 10.0 }
}
