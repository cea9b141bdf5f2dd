// Swapping by taps. The first tap picks something up, and the second says where it goes.
import widgets/toasts
import ./moves { Pick, Place, Refusal }
import ./party
import ./plan { Plan }
import ./wording { dollars }

pub var held: Pick? = none

// Why the last tap didn't work. The thing stays in hand, ready for another try.
pub var problem: Text? = none

// What was picked up may not be there after an undo, or a change in another tab.
task let_go_at_any_change {
  restart on party.plan

  let_go()
}

pub fn let_go() { (@held, @problem) = (none, none) }

pub fn tap(pick: Pick) {
  if @held == pick { return let_go() }

  // A tap in the same bag, or on the very same thing, is a change of mind.
  if @held is some(first)
      and first.place != pick.place
      and (Pick { ..pick, place: first.place }) != first {
    other = copy first
    attempt(
      "Swapped {describe(other)} with {describe(pick)}.",
      plan => moves.swap(plan, other, pick),
    )
  } else {
    (@held, @problem) = (pick, none)
  }
}

pub fn put(to: Place) { move(copy (@held else return), to) }

pub fn move(pick: Pick, to: Place) {
  attempt("Moved {gift_name(pick)} to {place_name(to)}.", plan => moves.move(plan, pick, to))
}

// Whether what's in hand couldn't go to a place.
pub fn is_barred_from(place: Place) -> Bool {
  @held is some(first) and moves.objection(party.setup, first.gift, place) is not none
}

// Whether what's in hand couldn't be swapped with this.
pub fn is_barred(pick: Pick) -> Bool {
  first = @held else return false
  is_barred_from(pick.place) or moves.objection(party.setup, pick.gift, first.place) is not none
}

fn attempt(news: Str, next: pure fn(Plan) -> Plan fails Refusal) {
  cost = party.plan.cost()
  party.change(next) catch refusal {
    @problem = explain(refusal)
    return
  }

  let_go()
  now = party.plan.cost()
  toasts.show(if now == cost { news } else { "{news} The shopping is now {dollars(now)}." })
}

fn explain(refusal: Refusal) -> Text {
  match refusal {
    :declined(who, gift) => {
      "{party.setup.people[who].name} would rather not get {party.setup.gifts[gift].name}."
    }
    :not_bought_yet(gift) =>
      "{party.setup.gifts[gift].name} hasn’t been bought yet, so it can’t be spare."
    :essentials_first(gift) => {
      "{party.setup.gifts[gift].name} couldn’t be bought for that bag. The budget goes on essentials first."
    }
    :gone => "That has been moved in another window."
  }
}

fn gift_name(pick: Pick) -> Text { party.setup.gifts.get(pick.gift)?.name else "" }

fn place_name(place: Place) -> Text {
  :bag(who) = place else return "the spare list"
  "{party.setup.people.get(who)?.name else "someone"}’s bag"
}

// "Jigsaw in Ruth’s bag", or "Jigsaw to buy for Ruth’s bag".
pub fn describe(pick: Pick) -> Text {
  joiner = if pick.is_to_buy { "to buy for" } else if pick.place == :spare { "on" } else { "in" }
  "{gift_name(pick)} {joiner} {place_name(pick.place)}"
}
