import ./helpers { ann, bob, brittle, cy, earl_grey, gifts_in, loose, mint_tea, small_party }
import ./setup { Receipt }

test "what nobody was given is spare" {
  var party = small_party()
  party.gifts[mint_tea].donated = 2
  party.add_receipt(Receipt { gift: mint_tea, count: 1, paid: 3 })
  layout = hand_out(party, Layout { bags: [Bag { owner: bob, items: loose([mint_tea]) }] })
  expect layout.bags.map(bag => (bag.owner, bag.items.size)) == [(ann, 0), (bob, 1), (cy, 0)]
  expect gifts_in(layout.spare) == [mint_tea, mint_tea]
}

test "a wish for what's declined, what has run out or what doesn't exist is turned down" {
  var party = small_party()
  party.gifts[brittle].donated = 1
  party.people[ann].declines = [:word("nuts")]
  wishes = loose([brittle, brittle, earl_grey, GiftId(99)])
  bags = [ann, bob, cy, PersonId(99)].map(owner => Bag { owner, items: wishes })
  layout = hand_out(party, Layout { bags })
  expect layout.bags.map(bag => gifts_in(bag.items)) == [[], [brittle], []]
  expect layout.spare.is_empty()
}

test "something that was set aside stays pinned" {
  var party = small_party()
  party.gifts[brittle].donated = 2
  layout = hand_out(party, Layout { spare: [Item { gift: brittle, is_pinned: true }] })
  expect layout.spare.map(item => item.is_pinned) == [true, false]
}
