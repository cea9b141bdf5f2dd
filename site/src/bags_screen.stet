// The bags, and the spare list under them.
import ./bag_card { BagCard, Thing }
import ./overview { Overview }
import ./party
import ./tally

pub view BagsScreen() {
  <Overview/>
  <ul class="bags" aria-label="Bags">
    for at, bag in party.plan.bags { <BagCard bag={bag} shade={at}/> }
  </ul>
  <SpareList/>
}

view SpareList() {
  <section class="spare panel" aria-label="Spare list">
    <h2>"Spare list"</h2>
    if party.plan.spare.is_empty() {
      <p class="muted">"Nothing is spare."</p>
    } else {
      <ul>
        for line in tally.lines(party.setup, party.plan.spare) {
          <Thing line={line} is_to_buy={false}/>
        }
      </ul>
    }
  </section>
}
