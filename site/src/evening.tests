import random
import ./bag { Bag, Item }
import ./helpers { ann, bob, brittle, cy, earl_grey, gifts_in, loose, mint_tea, small_party }
import ./helpers { sweets, wool_socks }
import ./setup { Gift, GiftId, Money }
import ./stock

// One sweet of each of these values, in dollars.
fn party_with(dollars: [Int]) -> Setup {
  var party = small_party()
  party.gifts.clear()
  for at, amount in dollars {
    party.gifts[GiftId(at)] = Gift {
      name: "{at}",
      kind: sweets,
      value: Money.units(amount * 100),
      donated: 1,
    }
  }

  party
}

fn evened(party: Setup, start: Layout = Layout {}) -> List<Bag> {
  even_out(party, stock.hand_out(party, start)).bags
}

fn values(party: Setup, bags: [Bag]) -> List<Int> { bags.map(bag => bag.value(party).units / 100) }

test "trading finds an even split that dealing misses" {
  // Dealt from the dearest down, these come to 11, 8 and 8.
  party = party_with([5, 5, 4, 4, 3, 3, 3])
  expect values(party, evened(party)) == [9, 9, 9]
}

test "things of equal value are mixed" {
  var party = small_party()
  for id in [wool_socks, brittle, mint_tea] {
    party.gifts[id].value = 3
    party.gifts[id].donated = 3
  }

  start = Layout { bags: [Bag { owner: ann, items: loose([brittle, brittle, brittle]) }] }
  expect evened(party, start: start).all(bag => Set.of(gifts_in(bag.items)).size == 3)
}

test "a bag keeps its essentials and what's pinned, however full it is" {
  var party = small_party()
  for id in [wool_socks, earl_grey, brittle] { party.gifts[id].donated = 1 }
  items = loose([wool_socks, earl_grey]) + [Item { gift: brittle, is_pinned: true }]
  expect values(party, evened(party, start: Layout { bags: [Bag { owner: bob, items }] }))
    == [0, 14, 0]
}

test "a thing that only one person will take goes to them" {
  var party = small_party()
  party.gifts[brittle].donated = 3
  for who in [ann, bob] { party.people[who].declines = [:word("nuts")] }
  expect evened(party).map(bag => (bag.owner, bag.items.size)) == [(ann, 0), (bob, 0), (cy, 3)]
}

// The smallest gap between the fullest and the thinnest of three bags, by trying every split.
fn best_gap(dollars: [Int]) -> Int {
  var best = dollars.sum()
  for split in 0..3.pow(dollars.size) {
    var totals = [0, 0, 0]
    for at, amount in dollars { totals[split / 3.pow(at) % 3] += amount }
    best = min(best, gap_in(totals))
  }

  best
}

fn gap_in(totals: [Int]) -> Int { (totals.max() else 0) - (totals.min() else 0) }

test "small tables are split almost as evenly as they can be" {
  var rng = random.new(1), perfect = 0
  for _ in 0..200 {
    dollars = List.filled_by(7, _ => 1 + rng.below(12))
    party = party_with(dollars)
    totals = values(party, evened(party))
    expect totals.sum() == dollars.sum()
    expect gap_in(totals) <= best_gap(dollars) + 2
    if gap_in(totals) == best_gap(dollars) { perfect += 1 }
  }

  expect perfect >= 190
}
