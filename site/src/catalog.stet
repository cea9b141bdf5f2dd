// Adding, changing and removing gifts and their kinds.
import ./setup { Decline, Gift, GiftId, Setup }
import ./words

pub fn is_gift_name_taken(setup: Setup, name: Str, except: GiftId?) -> Bool {
  setup.gifts.any((id, gift) => id != except and words.are_alike(gift.name, name))
}

// Adds a gift, or replaces the one that has this id. What has been bought stays bought.
pub fn save_gift(edit setup: Setup, id: GiftId?, gift: Gift) {
  if id is some(known) and setup.gifts.get(known) is some(earlier) {
    setup.gifts[known] = Gift { ..gift, bought: earlier.bought }
  } else {
    last = setup.gifts.map((other, _) => Int(other)).max() else 0
    setup.gifts[GiftId(last + 1)] = gift
  }
}

pub fn remove_gift(edit setup: Setup, id: GiftId) {
  name = copy (setup.gifts.get(id)?.name else return)
  keep_as_word(edit setup, :gift(id), name)
  setup.gifts.retain((other, _) => other != id)
}

// Someone who declined a thing still doesn't want it if it's removed and then entered again.
fn keep_as_word(edit setup: Setup, removed: Decline, name: Str) {
  for who in setup.people.keys() {
    edit declines = setup.people[who].declines
    if not declines.has(removed) { continue }
    declines.retain(decline => decline != removed and decline != :word(name))
    declines.push(:word(name))
  }
}
