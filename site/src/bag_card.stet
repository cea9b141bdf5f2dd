// One bag, drawn as a paper gift bag with what's in it.
import icons { Icon }
import ./bag { Bag }
import ./holding
import ./moves { Pick, Place }
import ./party
import ./roster
import ./setup { PersonId }
import ./tally { Line, Missing }
import ./wording { counted, dollars }

// `shade` picks the color of the paper.
pub view BagCard(bag: Bag, shade: Int) {
  live person = party.setup.people[bag.owner]
  live place = Place.bag(bag.owner)
  live missing = tally.missing_from(party.setup, bag)
  live spares = tally.usable_spares(party.plan, bag)
  live unmatched = roster.unmatched_words(party.setup, bag.owner)

  <li
    class="bag shade-{shade % 6}"
    class.tied={bag.is_packed}
    aria-label="{@person.name}’s bag"
    tabindex="-1"
  >
    <div class="top" aria-hidden="true"><i></i><i></i><i></i></div>
    <div class="paper">
      <header>
        <h3>{@person.name}</h3>
        <strong class="value">{dollars(bag.value(party.setup))}</strong>
      </header>
      <p class="declines">
        if not @person.declines.is_empty() {
          <Icon name={icons.ban}/>
          "No {wording.declines_of(party.setup, @person)}"
        }
      </p>
      if party.setup.stop_at is some(amount) and bag.is_over(party.setup) {
        <p class="over">"Over {dollars(amount)}"</p>
      }
      for word in @unmatched {
        <p class="by-hand">
          <Icon name={icons.search}/>
          <span><b>"Check by hand:"</b>" no gift mentions “{word}”"</span>
        </p>
      }
      <ul class="things">
        for line in tally.lines(party.setup, bag.items) { <Thing line={line} place={@place}/> }
        for line in tally.lines(party.setup, bag.to_buy) {
          <Thing line={line} place={@place} is_to_buy={true}/>
        }
        for gap in @missing { <Gap gap={gap}/> }
      </ul>
      for gift in @spares {
        <button class="plain offer" on.click={holding.move(Pick { place: :spare, gift }, @place)}>
          <Icon name={icons.lightbulb}/>"Use spare {party.setup.gifts[gift].name}"
        </button>
      }
      <footer>
        if holding.held is some(held) and held.place != @place {
          <button
            class="plain drop"
            class.barred={holding.is_barred_from(@place)}
            aria-label="Put it in {@person.name}’s bag"
            on.click={holding.put(@place)}
          >
            if holding.is_barred_from(@place) {
              "Not for {@person.name}"
            } else {
              "Put it in this bag"
            }
          </button>
        } else {
          <label class="packed">
            <input
              type="checkbox"
              aria-label="{@person.name}’s bag is packed"
              checked={bag.is_packed}
              on.change={set_packed(bag.owner, checked)}
            />
            "Packed"
          </label>
        }
      </footer>
    </div>
  </li>
}

fn set_packed(who: PersonId, is_packed: Bool) {
  party.change(plan => moves.set_packed(plan, who, is_packed))
}

pub view Thing(line: Line, place: Place, is_to_buy: Bool = false) {
  live gift = party.setup.gifts[line.gift]
  live pick = Pick { place, gift: line.gift, is_to_buy }

  <li>
    <button
      class="plain thing"
      class.to-buy={is_to_buy}
      class.barred={holding.is_barred(@pick)}
      aria-label={counted(holding.describe(@pick), line.count)}
      aria-pressed={holding.held == @pick}
      on.click={holding.tap(@pick)}
    >
      <span class="emoji" aria-hidden="true">{wording.emoji_of(party.setup, line.gift)}</span>
      <span class="name">{counted(@gift.name, line.count)}</span>
      if line.is_pinned { <Icon name={icons.pin} class="pin"/> }
      if is_to_buy { <span class="tag">"to buy"</span> }
      <span class="price">{dollars(@gift.value * line.count)}</span>
    </button>
  </li>
}

view Gap(gap: Missing) {
  <li class="gap">
    <Icon name={icons.triangle_alert}/>
    <span>
      <b>"Missing: {counted(party.setup.kinds[gap.kind].name, gap.count)}"</b>
      <small>
        match gap.cause {
          :over_budget => "The budget doesn’t stretch to it."
          :not_for_sale => "There’s nothing suitable to buy."
        }
      </small>
    </span>
  </li>
}
