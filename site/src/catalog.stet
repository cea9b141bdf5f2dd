// Adding, changing and removing gifts and their kinds.
import ./setup { Decline, Gift, GiftId, Kind, KindId, Setup }
import ./words

pub fn is_gift_name_taken(setup: Setup, name: Str, except: GiftId?) -> Bool {
  setup.gifts.any((id, gift) => id != except and words.are_alike(gift.name, name))
}

// Adds a gift, or replaces the one that has this id. What has been bought stays bought.
pub fn save_gift(edit setup: Setup, id: GiftId?, gift: Gift) {
  if id is some(known) and setup.gifts.get(known) is some(earlier) {
    setup.gifts[known] = Gift { ..gift, bought: earlier.bought }
  } else {
    last = setup.gifts.map((other, _) => Int(other)).max() else 0
    setup.gifts[GiftId(last + 1)] = gift
  }
}

pub fn remove_gift(edit setup: Setup, id: GiftId) {
  name = copy (setup.gifts.get(id)?.name else return)
  keep_as_word(edit setup, :gift(id), name)
  setup.gifts.retain((other, _) => other != id)
}

pub fn is_kind_name_taken(setup: Setup, name: Str, except: KindId?) -> Bool {
  setup.kinds.any((id, kind) => id != except and words.are_alike(kind.name, name))
}

pub fn add_kind(edit setup: Setup, name: Str) {
  last = setup.kinds.map((id, _) => Int(id)).max() else 0
  setup.kinds[KindId(last + 1)] = Kind { name }
}

// Someone who declined the kind by its old name goes on declining it.
pub fn rename_kind(edit setup: Setup, id: KindId, name: Str) {
  earlier = copy (setup.kinds.get(id) else return)
  for who in setup.people.keys() {
    edit declines = setup.people[who].declines
    is_named = declines.any(decline => decline.names(earlier))
    if is_named and not declines.has(:kind(id)) { declines.push(:kind(id)) }
  }

  setup.kinds[id].name = name
}

pub fn has_gifts(setup: Setup, id: KindId) -> Bool { setup.gifts.any((_, gift) => gift.kind == id) }

// A kind that still has gifts stays.
pub fn remove_kind(edit setup: Setup, id: KindId) {
  name = copy (setup.kinds.get(id)?.name else return)
  if has_gifts(setup, id) { return }
  keep_as_word(edit setup, :kind(id), name)
  setup.kinds.retain((other, _) => other != id)
}

// Someone who declined a thing still doesn't want it if it's removed and then entered again.
fn keep_as_word(edit setup: Setup, removed: Decline, name: Str) {
  // As a typed entry, "Tea and biscuits" would rule out all the tea.
  kept: Decline = if words.things_in(name) == [name] { :word(name) } else { :phrase(name) }
  for who in setup.people.keys() {
    edit declines = setup.people[who].declines
    if not declines.has(removed) { continue }
    declines.retain(decline => decline != removed and decline != kept)
    declines.push(kept)
  }
}
