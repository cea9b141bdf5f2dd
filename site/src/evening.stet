// Sharing out the donations so that the bags are worth about the same. Finding the most even split
// is a hard problem, so this deals the things out and then trades between bags while that helps, in
// two rounds: mixing, for evenness and variety together, and then narrowing, for evenness alone.
import ./bag { Layout }
import ./board { Board }
import ./mixing
import ./narrowing
import ./setup { Setup }

// Gives out every spare thing that isn't pinned and that someone will take. No bag loses an
// essential, and what's to buy in `layout` is traded like anything else.
pub fn even_out(setup: Setup, layout: Layout) -> Layout {
  var board = Board(setup, layout)
  deal_the_pile(edit board)
  mixing.mix(edit board)
  list_the_cheapest(edit board)
  narrowing.narrow_gaps(edit board)
  board.layout()
}

// The dearest things go first, which leaves the small ones to make up the differences.
fn deal_the_pile(edit board: Board) {
  for thing in board.things.sorted_by(thing => -thing.cents) {
    takers = board.bag_positions().filter(bag_at => board.hands[bag_at].takes(thing))
    while board.pile[thing.gift_at] > 0 {
      bag_at = takers.min_by(
        bag_at => (board.hands[bag_at].cents, board.hands[bag_at].repeats(thing))
      ) else break
      board.deal(thing, bag_at)
    }
  }
}

// Mixing may have left a bag with a dearer essential to buy than it needs.
fn list_the_cheapest(edit board: Board) {
  for edit hand in board.hands {
    for thing in hand.loose.filter(thing => thing.is_to_buy) {
      cheaper = board.for_sale.filter(other => {
        other.kind_at == thing.kind_at and other.cents < thing.cents and hand.takes(other)
      })

      hand.add(cheaper.min_by(other => other.cents) else continue)
      hand.remove(thing)
    }
  }
}
