// Adding, changing and removing gifts and their kinds.
import ./entries
import ./naming
import ./search
import ./setup { Decline, Gift, GiftId, Kind, KindId, Person, PersonId, Setup }

part catalog_proofs

pub fn is_gift_name_taken(setup: Setup, name: Str, except: GiftId?) -> Bool {
  setup.gifts.any((id, gift) => id != except and naming.are_alike(gift.name, name))
}

// Whether the gift with this id was entered differently when it was seen. It may even be another
// gift, since a removed one's id can be used again.
pub fn has_changed(setup: Setup, id: GiftId?, seen: Gift?) -> Bool {
  earlier = seen else return false
  gift = setup.gifts.get(id else return false) else return false
  gift != earlier
}

// Adds a gift, or replaces the one that has this id. What has been bought stays bought.
pub fn save_gift(edit setup: Setup, id: GiftId?, gift: Gift) {
  claim setup.budget == (old setup).budget and identical(setup.people, (old setup).people)
  claim every other, earlier in (old setup).gifts {
    setup.gifts.get(other) == if other == id { gift } else { earlier }
  }

  // Not even a new worth changes what has been spent.
  claim identical(setup.receipts, (old setup).receipts)
  claim setup.cents_spent() == (old setup).cents_spent()

  if id is some(known) and setup.gifts.has(known) {
    setup.gifts[known] = gift
  } else {
    last = setup.gifts.map((other, _) => Int(other)).max() else 0
    setup.gifts[GiftId(last + 1)] = gift
  }
}

// The people whom a gift suits now, but didn't before it was changed, in the order of their list.
pub fn newly_suited(was: Setup, now: Setup, id: GiftId) -> List<PersonId> {
  claim every who in result { now.suits(who, id) and not was.suits(who, id) }

  // Nobody is left out, if it's only the gifts that have changed.
  claim if identical(now.people, was.people) and identical(now.kinds, was.kinds) {
    every who: PersonId {
      if was.gifts.has(id) and now.suits(who, id) and was.suits(who, id) returns did_suit {
        did_suit or result.has(who)
      }
    }
  }

  if not was.gifts.has(id) or now.gifts.get(id) == was.gifts.get(id) { return [] }
  now.people.keys().filter(who => now.suits(who, id) and not was.suits(who, id))
}

// Returns false if some have been bought. The gift then stays, or the money that went on it would
// be offered again.
pub fn remove_gift(edit setup: Setup, id: GiftId) -> Bool {
  claim result
    == not ((old setup).gifts.has(id)
      and any _, receipt in (old setup).receipts { receipt.gift == id })
  claim identical(setup.receipts, (old setup).receipts)
  claim if result { not setup.gifts.has(id) } else { identical(setup, old setup) }
  claim every other: GiftId {
    other == id or setup.gifts.get(other) == (old setup).gifts.get(other)
  }

  claim setup.cents_allowed() == (old setup).cents_allowed()
  claim setup.cents_spent() == (old setup).cents_spent()

  gift = copy (setup.gifts.get(id) else return true)
  if setup.bought(id) > 0 { return false }
  keep_declined_by_name(edit setup, :gift(id), gift.name)
  setup.gifts.retain((other, _) => other != id)
  true
}

pub spec fn has_same_gifts_and_money(after: Setup, before: Setup) -> Bool {
  identical(after.gifts, before.gifts)
    and identical(after.receipts, before.receipts)
    and after.budget == before.budget
}

pub fn is_kind_name_taken(setup: Setup, name: Str, except: KindId?) -> Bool {
  setup.kinds.any((id, kind) => id != except and naming.are_alike(kind.name, name))
}

pub fn add_kind(edit setup: Setup, name: Str) {
  claim has_same_gifts_and_money(setup, old setup)

  last = setup.kinds.map((id, _) => Int(id)).max() else 0
  setup.kinds[KindId(last + 1)] = Kind { name }
}

// Someone who declined the kind by its old name, or by a word that the new one drops, goes on
// declining it.
pub fn rename_kind(edit setup: Setup, id: KindId, name: Str) {
  claim has_same_gifts_and_money(setup, old setup)
  claim if (old setup).kinds.has(id) { setup.kinds[id].name == name }

  // A new name lets nothing into a bag that was kept out of it.
  claim every who: PersonId {
    every gift: GiftId {
      if setup.suits(who, gift) and (old setup).suits(who, gift) returns did_suit { did_suit }
    }
  }

  earlier = copy (setup.kinds.get(id) else return)
  people = copy setup.people
  for who, person in people {
    invariant identical(setup, Setup { ..old setup, people: setup.people })
    invariant every other: PersonId { setup.people.has(other) == people.has(other) }
    invariant every other, was in people {
      if _rest.has(other) {
        setup.people[other] == was
      } else {
        still_declines(was, setup.people[other], id, earlier, name)
      }
    }

    is_named = person.declines.any(decline => rests_on_name(decline, earlier, name))
    if is_named and not person.declines.has(:kind(id)) {
      setup.people[who].declines.push(:kind(id))
    }
  }

  setup.kinds[id].name = name
  prove every who: PersonId {
    every gift: GiftId {
      if setup.suits(who, gift) and (old setup).suits(who, gift) returns _ {
        (old setup).suits(who, gift)
      }
    }
  } by {
    suited_before(old setup, setup, id, who, gift)
  }
}

fn rests_on_name(decline: Decline, kind: Kind, new_name: Str) -> Bool {
  decline.names(kind) or decline.things().any(thing => {
    search.mentions(kind.name, thing) and not search.mentions(new_name, thing)
  })
}

pub fn has_gifts(setup: Setup, id: KindId) -> Bool { setup.gifts.any((_, gift) => gift.kind == id) }

// A kind that still has gifts stays.
pub fn remove_kind(edit setup: Setup, id: KindId) {
  claim has_same_gifts_and_money(setup, old setup)

  name = copy (setup.kinds.get(id)?.name else return)
  if has_gifts(setup, id) { return }
  keep_declined_by_name(edit setup, :kind(id), name)
  setup.kinds.retain((other, _) => other != id)
}

// Someone who declined a thing still doesn't want it if it's removed and then entered again.
fn keep_declined_by_name(edit setup: Setup, removed: Decline, name: Str) {
  claim has_same_gifts_and_money(setup, old setup)

  // As a typed entry, "Tea and biscuits" would rule out all the tea.
  kept: Decline = if entries.things_in(name) == [name] { :word(name) } else { :phrase(name) }
  for who in setup.people.keys() {
    edit declines = setup.people[who].declines
    if not declines.has(removed) { continue }
    declines.retain(decline => decline != removed and decline != kept)
    declines.push(kept)
  }
}
