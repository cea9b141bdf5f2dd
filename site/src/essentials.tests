import ./helpers { ann, bob, cotton_socks, cy, earl_grey, gifts_in, mint_tea, small_party }
import ./helpers { socks, tea, wool_socks }
import ./setup { GiftId }
import ./stock

fn given(party: Setup) -> List<List<GiftId>> {
  give_essentials(party, stock.hand_out(party, Layout {})).bags.map(bag => gifts_in(bag.items))
}

test "someone who takes anything leaves the only suitable tea for someone who doesn't" {
  var party = small_party()
  for id in [earl_grey, mint_tea] {
    party.gifts[id].donated = 1
    party.gifts[id].is_for_sale = false
  }

  party.people[bob].declines = [:gift(mint_tea)]
  expect given(party) == [[mint_tea], [earl_grey], []]
}

test "a scarce essential goes to whoever it would cost most to buy for" {
  var party = small_party()
  party.gifts[wool_socks].donated = 1
  party.people[cy].declines = [:gift(cotton_socks)]
  expect given(party) == [[], [], [wool_socks]]
}

test "the same people don't miss out on everything" {
  var party = small_party()
  party.gifts[mint_tea].donated = 2
  party.gifts[wool_socks].donated = 1
  expect given(party) == [[mint_tea], [mint_tea], [wool_socks]]
}

test "everyone gets one before anyone gets two" {
  var party = small_party()
  party.kinds[tea].per_bag = 2
  party.kinds[socks].per_bag = 0
  party.gifts[mint_tea].donated = 4
  expect given(party).map(gifts => gifts.size) == [2, 1, 1]
}

type Taste = anything | only_earl_grey | only_mint | neither

test "as many people get tea as any way of sharing it allows" (tastes: (Taste, Taste, Taste)) {
  for earl_greys in 0..=2 {
    for mints in 0..=2 {
      var party = small_party()
      party.gifts[earl_grey].donated = earl_greys
      party.gifts[mint_tea].donated = mints
      all = [tastes.0, tastes.1, tastes.2]
      for at, who in [ann, bob, cy] {
        if all[at] is :only_mint | :neither { party.people[who].declines.push(:gift(earl_grey)) }
        if all[at] is :only_earl_grey | :neither {
          party.people[who].declines.push(:gift(mint_tea))
        }
      }

      // The fussy take what they can, and those who take anything share the rest.
      fussy = min(all.count(taste => taste == :only_earl_grey), earl_greys)
        + min(all.count(taste => taste == :only_mint), mints)
      most = fussy + min(all.count(taste => taste == :anything), earl_greys + mints - fussy)
      expect given(party).sum(gifts => gifts.size) == most
    }
  }
}
