import ./helpers { ann, bob, brittle, cotton_socks, earl_grey, mint_tea, small_party }
import ./helpers { socks, sweets, tea, wool_socks }

fn ruled_out_by(decline: Decline) -> List<GiftId> {
  var party = small_party()
  party.people[ann].declines = [decline]
  party.gifts.keys().filter(id => not party.suits(ann, id))
}

test "someone can decline a kind, one gift, or a word" {
  expect ruled_out_by(:kind(socks)) == [wool_socks, cotton_socks]
  expect ruled_out_by(:gift(mint_tea)) == [mint_tea]
  expect ruled_out_by(:word("Caffeine")) == [earl_grey]
  expect ruled_out_by(:word("nuts")) == [brittle]
  expect ruled_out_by(:word("tea")) == [earl_grey, mint_tea]
  expect ruled_out_by(:word("lavender")) == []
}

test "an essential isn't needed by someone who declines all of its kind" {
  var party = small_party()
  party.people[ann].declines = [:kind(tea), :word("wool")]
  party.people[bob].declines = [:word("sock")]
  expect [tea, socks, sweets].map(kind => party.needed(ann, kind)) == [0, 1, 0]
  expect [tea, socks, sweets].map(kind => party.needed(bob, kind)) == [1, 0, 0]
}

test "what's been bought comes out of the budget" {
  var party = small_party()
  party.budget = 20
  party.gifts[cotton_socks].bought = 3
  expect party.spent() == 15 and party.allowance() == 5
  party.gifts[wool_socks].bought = 1
  expect party.spent() == 23 and party.allowance() == 0
}
