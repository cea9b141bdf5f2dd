// Why renaming a kind lets nothing into a bag that was kept out of it.
part of catalog

// Whether someone declines all that they did, and the kind itself if that needed its old name.
spec fn still_declines(was: Person, now: Person, id: KindId, kind: Kind, new_name: Str) -> Bool {
  every decline in was.declines {
    now.declines.has(decline)
      and (now.declines.has(:kind(id))
        or (rests_on_name(decline, kind, new_name) returns _
          and not rests_on_name(decline, kind, new_name)))
  }
}

proof fn suited_before(was: Setup, now: Setup, id: KindId, who: PersonId, gift: GiftId) {
  require differ_in_one_kind(was, now, id)
  require now.suits(who, gift) and was.people.has(who) and was.suits(who, gift) returns _
  require still_declines(was.people[who], now.people[who], id, was.kinds[id], now.kinds[id].name)
  claim was.suits(who, gift)

  prove not now.people[who].declines.has(:kind(was.gifts[gift].kind))

  if not was.suits(who, gift) {
    decline = was.people[who].declines.first_where(other => was.covers(other, gift)) else return
    prove now.people[who].declines.has(decline)
    prove not now.covers(decline, gift)
    uncovered_before(was, now, id, decline, gift)
  }
}

proof fn uncovered_before(was: Setup, now: Setup, id: KindId, decline: Decline, gift: GiftId) {
  require differ_in_one_kind(was, now, id) and was.gifts.has(gift) and not now.covers(decline, gift)
  require was.gifts[gift].kind != id
    or not rests_on_name(decline, was.kinds[id], now.kinds[id].name)
  claim if was.covers(decline, gift) returns is_covered { not is_covered }
}

spec fn differ_in_one_kind(was: Setup, now: Setup, id: KindId) -> Bool {
  identical(now.gifts, was.gifts)
    and was.kinds.has(id)
    and now.kinds.has(id)
    and every other: KindId { other == id or now.kinds.get(other) == was.kinds.get(other) }
}
