// One bag, drawn as a paper gift bag with what's in it.
import icons { Icon }
import ./bag { Bag }
import ./party
import ./tally { Line, Missing }
import ./wording { counted, dollars }

// `shade` picks the color of the paper.
pub view BagCard(bag: Bag, shade: Int) {
  live person = party.setup.people[bag.owner]
  live missing = tally.missing_from(party.setup, bag)

  <li class="bag shade-{shade % 6}" aria-label="{@person.name}’s bag">
    <div class="top" aria-hidden="true"><i></i><i></i><i></i></div>
    <div class="paper">
      <header>
        <h3>{@person.name}</h3>
        <strong class="value">{dollars(bag.value(party.setup))}</strong>
      </header>
      <p class="declines">
        if not @person.declines.is_empty() {
          <Icon name={icons.ban}/>
          "No {@person.declines.map(decline => wording.name_of(party.setup, decline)).join(", ")}"
        }
      </p>
      <ul class="things">
        for line in tally.lines(party.setup, bag.items) { <Thing line={line} is_to_buy={false}/> }
        for line in tally.lines(party.setup, bag.to_buy) { <Thing line={line} is_to_buy={true}/> }
        for gap in @missing { <Gap gap={gap}/> }
      </ul>
    </div>
  </li>
}

pub view Thing(line: Line, is_to_buy: Bool) {
  live gift = party.setup.gifts[line.gift]

  <li>
    <div class="thing" class.to-buy={is_to_buy}>
      <span class="emoji" aria-hidden="true">{wording.emoji_of(party.setup, line.gift)}</span>
      <span class="name">{counted(@gift.name, line.count)}</span>
      if is_to_buy { <span class="tag">"to buy"</span> }
      <span class="price">{dollars(@gift.value * line.count)}</span>
    </div>
  </li>
}

view Gap(gap: Missing) {
  <li class="gap">
    <Icon name={icons.triangle_alert}/>
    <span>
      <b>"Missing: {counted(party.setup.kinds[gap.kind].name, gap.count)}"</b>
      <small>
        match gap.cause {
          :over_budget => "The budget doesn’t stretch to it."
          :not_for_sale => "There’s nothing suitable to buy."
        }
      </small>
    </span>
  </li>
}
