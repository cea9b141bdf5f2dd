// The bags, and the spare list under them.
import icons { Icon }
import ./bag_card { BagCard, Thing }
import ./holding
import ./moves { Pick }
import ./overview { Overview }
import ./party
import ./screens { Screen }
import ./tally

pub view BagsScreen() {
  if party.setup.people.is_empty() {
    <NextStep screen={:people} button="Add people">
      "There are no bags yet, because nobody is on the list."
    </NextStep>
  } else {
    if party.setup.gifts.is_empty() {
      <NextStep screen={:gifts} button="Enter the gifts">
        "The bags are ready, but there’s nothing to put in them yet."
      </NextStep>
    } else {
      <Overview/>
      <Hint/>
    }
    <ul class="bags" aria-label="Bags">
      for at, bag in party.plan.bags { <BagCard bag={bag} shade={at}/> }
    </ul>
  }
  <SpareList/>
  if holding.held is some(held) { <InHand held={held}/> }
}

view NextStep(screen: Screen, button: Str, children: view()) {
  <section class="panel next-step">
    <h2>children()</h2>
    <button class="primary" on.click={screens.show(screen)}>{button}</button>
  </section>
}

view Hint() {
  live packed = party.plan.bags.count(bag => bag.is_packed)
  live pins = moves.count_pins(party.plan)

  <div class="hint">
    <p><Icon name={icons.pointer}/>" To swap two things, tap one and then the other."</p>
    <p class="progress">
      if @packed == 0 {
        "Tick “Packed” to keep a bag as it is."
      } else {
        "{@packed} of {party.plan.bags.size} packed"
      }
    </p>
    if @pins > 0 {
      <p>
        <Icon name={icons.pin}/>" {@pins} pinned by hand "
        <button class="small" on.click={party.change(plan => moves.unpin_all(plan))}>
          "Unpin and even out"
        </button>
      </p>
    }
  </div>
}

view SpareList() {
  <section class="spare panel" aria-label="Spare list" tabindex="-1">
    <h2>"Spare list"</h2>
    if party.plan.spare.is_empty() {
      <p class="muted">
        "Nothing is spare. What nobody wants, or what you set aside, will show here."
      </p>
    } else {
      <ul>
        for line in tally.lines(party.setup, party.plan.spare) {
          <Thing line={line} place={:spare}/>
        }
      </ul>
    }
  </section>
}

view InHand(held: Pick) {
  <aside class="in-hand" aria-label="In hand">
    <div role="status">
      <strong>{holding.describe(held)}</strong>
      if holding.problem is some(problem) {
        <p class="problem"><Icon name={icons.ban}/>" {problem}"</p>
      } else {
        <p>"Now tap something to swap it with, or put it in another bag."</p>
      }
    </div>
    if held.place != :spare and not held.is_to_buy {
      <button on.click={holding.put(:spare)}>"Make it spare"</button>
    }
    <button on.click={holding.let_go()}>"Never mind"</button>
  </aside>
}
