// Trades between two bags on a board, as both rounds of evening weigh them and carry them out.
import ./board { Board, Hand, Thing }

// What one bag would hand to the other, which may be nothing.
pub data Handful { things: List<Thing>, cents: Int }

pub fn Handful.new(take things: List<Thing>) -> Handful {
  cents = things.sum(thing => thing.cents)
  Handful { things, cents }
}

// What the bag at `first` gives to the one at `second`, and takes from it.
pub data Trade { first: Size, second: Size, given: List<Thing>, taken: List<Thing> }

pub fn Trade.carry_out(self, edit board: Board) {
  for thing in @given { board.pass(thing, @first, @second) }
  for thing in @taken { board.pass(thing, @second, @first) }
}

// How far apart two bags would be after a trade, if the first is now `lead` cents ahead.
pub fn gap_after(lead: Int, given: Handful, taken: Handful) -> Int {
  (lead - 2 * (given.cents - taken.cents)).abs()
}

// How many repeats a trade would add to the two bags, or none if either would lose an essential.
pub fn added_repeats(first: Hand, second: Hand, given: Handful, taken: Handful) -> Int? {
  in_first = try repeats_added_to(first, given.things, taken.things)
  in_second = try repeats_added_to(second, taken.things, given.things)
  in_first + in_second
}

fn repeats_added_to(hand: Hand, lost: [Thing], gained: [Thing]) -> Int? {
  var repeats = 0
  for index, thing in lost {
    leaving = count_kind(lost, thing) - count_kind(gained, thing)
    if leaving > 0 and leaving > hand.surplus(thing.kind_at) { return none }
    repeats -= hand.repeats(thing) - repeats_among(lost[..=index], thing)
  }

  for index, thing in gained {
    repeats += hand.repeats(thing)
      - repeats_among(lost, thing)
      + repeats_among(gained[..index], thing)
  }

  repeats
}

fn count_kind(things: [Thing], like: Thing) -> Int {
  things.count(thing => thing.kind_at == like.kind_at)
}

// Counts as `Hand.repeats` does.
fn repeats_among(things: [Thing], like: Thing) -> Int {
  things.sum(thing => {
    if thing.gift_at == like.gift_at { 2 } else if thing.kind_at == like.kind_at { 1 } else { 0 }
  })
}
