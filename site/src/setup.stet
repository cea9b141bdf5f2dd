// What the committee enters: the kinds of gift, the gifts, the people, the budget and what they
// have bought.
import json { Json }
import ./entries
import ./naming
import ./search

part setup_v1

pub const max_count = 999
pub const max_per_bag = 9
pub const max_budget: Money = 999_999.99
pub const committee = "Committee"

pub type Money = Decimal(2)
pub type Price = Money where 0 <= it <= 9_999.99, "Enter an amount from 0 to 9,999.99."
pub type Budget = Money where 0 <= it <= 999_999.99, "Enter an amount from 0 to 999,999.99."
pub type Count = Int where 0 <= it <= max_count, "Enter a whole number from 0 to 999."
pub type PerBag = Int where 0 <= it <= max_per_bag

pub type KindId = distinct Int
pub type GiftId = distinct Int
pub type PersonId = distinct Int
pub type ReceiptId = distinct Int

// A sort of gift, such as tea. It's an essential if every bag should have one or more.
pub data Kind { name: Text, emoji: Text = "🎁", per_bag: PerBag = 0 }

pub data Gift {
  name: Text,
  kind: KindId,
  value: Price,  // What one is worth, which is also its price on the shopping list.
  donated: Count = 0,
  is_for_sale: Bool = true,
  contains: List<Text> = [],  // Things that someone might decline, such as nuts or wool.
}

// What the page calls a purchase: something that was really bought, and what was paid for all of
// it. It may be larger than anyone can type, if it's a whole row that was ticked off or comes from
// an older plan.
pub data Receipt { gift: GiftId, count: Int, paid: Money, payer: Text = committee }
  where count >= 1 and paid >= 0

pub type Decline =
  | kind(KindId)
  | gift(GiftId)
  | word(Text)    // An entry as it was typed, which may name several things.
  | phrase(Text)  // One thing, whatever is in its name, such as a gift that has been removed.

// The words and phrases to look for in the gifts.
pub fn Decline.things(self) -> List<Text> {
  claim match self {
    :kind(_) | :gift(_) => result.is_empty()
    :word(entry) => result == entries.things_in(entry) and not result.is_empty()
    :phrase(name) => result == [name]
  }

  match self {
    :kind(_) | :gift(_) => []
    :word(entry) => entries.things_in(entry)
    :phrase(name) => [name]
  }
}

// Whether this spells out a kind's name, as a whole or as one of its things.
pub fn Decline.names(self, kind: Kind) -> Bool {
  claim if any thing in @things() { naming.is_name_of(kind.name, thing) } { result }
  claim if result {
    (self is :word(entry) and naming.is_name_of(kind.name, entry))
      or any thing in @things() { naming.is_name_of(kind.name, thing) }
  }

  things = @things()
  if things.any(thing => naming.is_name_of(kind.name, thing)) { return true }

  // Gifts are withheld for an entry's things, so one of those has to be found in the name too.
  self is :word(entry)
    and naming.is_name_of(kind.name, entry)
    and things.any(thing => search.mentions(kind.name, thing))
}

pub data Person { name: Text, declines: List<Decline> = [] }

pub data Setup {
  occasion: Text = "",
  budget: Budget = 0,
  stop_at: Budget? = none,  // The worth past which no extras are bought for a bag.
  kinds: Map<KindId, Kind> = Map(),
  gifts: Map<GiftId, Gift> = Map(),
  people: Map<PersonId, Person> = Map(),
  receipts: Map<ReceiptId, Receipt> = Map(),  // From the oldest to the newest.
}

pub Setup is Json {
  version = 2
  fn upgrade(take old: SetupV1) -> Setup { with_receipts(old) }
}

// Whether someone who declines this wants nothing at all of a kind.
fn Setup.rules_out_kind(self, decline: Decline, id: KindId) -> Bool {
  decline == :kind(id) or (@kinds.get(id) is some(kind) and decline.names(kind))
}

// Whether a word or phrase is in a gift's name, its contents or its kind's name.
pub fn Setup.mentions(self, gift: Gift, thing: Str) -> Bool {
  claim result == @is_written_of(gift, thing)

  search.mentions(gift.name, thing)
    or gift.contains.any(part => search.mentions(part, thing))
    or (@kinds.get(gift.kind) is some(kind)
      and (search.mentions(kind.name, thing) or naming.is_name_of(kind.name, thing)))
}

fn Setup.has_declined(self, person: Person, id: GiftId, gift: Gift) -> Bool {
  person.declines.any(decline => {
    decline == :gift(id)
      or decline == :kind(gift.kind)
      or decline.things().any(thing => @mentions(gift, thing))
  })
}

// Whether a decline covers a gift. A word covers only those that have it written about them.
pub spec fn Setup.covers(self, decline: Decline, id: GiftId) -> Bool {
  gift = @gifts[id]
  match decline {
    :kind(kind) => kind == gift.kind
    :gift(other) => other == id
    :word(_) | :phrase(_) => any thing in decline.things() { @is_written_of(gift, thing) }
  }
}

pub spec fn Setup.is_written_of(self, gift: Gift, thing: Str) -> Bool {
  if search.mentions(gift.name, thing) { return true }
  if any part in gift.contains { search.mentions(part, thing) } { return true }
  kind = @kinds.get(gift.kind) else return false
  search.mentions(kind.name, thing) or naming.is_name_of(kind.name, thing)
}

// Whether a gift may go in someone's bag.
pub fn Setup.suits(self, who: PersonId, id: GiftId) -> Bool {
  claim if result { @people.has(who) and @gifts.has(id) }
  claim if result {
    every decline in @people[who].declines {
      match decline {
        :kind(kind) => kind != @gifts[id].kind
        :gift(gift) => gift != id
        :word(_) | :phrase(_) => every thing in decline.things() {
          not @mentions(@gifts[id], thing)
            and not search.mentions(@gifts[id].name, thing)
            and every part in @gifts[id].contains { not search.mentions(part, thing) }
        }
      }
    }
  }

  // A gift is withheld exactly when something that they've declined covers that very gift.
  claim if @people.has(who) and @gifts.has(id) {
    result == not any decline in @people[who].declines { @covers(decline, id) }
  }

  person = @people.get(who) else return false
  gift = @gifts.get(id) else return false
  not @has_declined(person, id, gift)
}

// How many of a kind someone's bag should have. Nobody needs what they've declined.
pub fn Setup.needed(self, who: PersonId, id: KindId) -> Int {
  claim 0 <= result <= (@kinds.get(id)?.per_bag else 0)
  claim if @people.has(who) and @kinds.has(id) {
    is_declined = any decline in @people[who].declines {
      decline == :kind(id) or decline.names(@kinds[id])
    }

    result == if is_declined { 0 } else { @kinds[id].per_bag }
  }

  person = @people.get(who) else return 0
  kind = @kinds.get(id) else return 0
  if person.declines.any(decline => @rules_out_kind(decline, id)) { 0 } else { kind.per_bag }
}

// Nobody is done out of an essential while there's a gift of that kind that they would take.
pub proof fn needs_what_suits(setup: Setup, who: PersonId, id: GiftId) {
  require setup.suits(who, id) and setup.kinds.has(setup.gifts[id].kind)
  claim if setup.needed(who, setup.gifts[id].kind) returns count {
    count == setup.kinds[setup.gifts[id].kind].per_bag
  }
}

pub fn Setup.value_of(self, id: GiftId) -> Price {
  claim if @gifts.has(id) { result == @gifts[id].value }

  @gifts.get(id)?.value else 0
}

pub fn Setup.is_of_kind(self, id: GiftId, kind: KindId) -> Bool {
  claim result == (@gifts.has(id) and @gifts[id].kind == kind)

  @gifts.get(id)?.kind == kind
}

pub spec fn Setup.count_bought(self, id: GiftId) -> Int {
  @receipts.values().sum(receipt => if receipt.gift == id { receipt.count } else { 0 })
}

pub fn Setup.bought(self, id: GiftId) -> Int {
  claim result == @count_bought(id)
  claim result >= 0 and (result > 0) == any _, receipt in @receipts { receipt.gift == id }

  @receipts.values().sum(receipt => if receipt.gift == id { receipt.count } else { 0 })
}

// How many of a gift there are on the table.
pub fn Setup.stock(self, id: GiftId) -> Int { @gifts[id].donated + @bought(id) }

pub fn Setup.add_receipt(edit self, receipt: Receipt) {
  claim @differs_only_in_receipts(old self)
  claim @receipts.values() == (old @receipts).values() + [receipt]
  claim @cents_spent() == (old self).cents_spent() + receipt.paid.units
  claim every id: GiftId {
    @count_bought(id)
      == (old self).count_bought(id) + if id == receipt.gift { receipt.count } else { 0 }
  }

  last = @receipts.map((id, _) => Int(id)).max() else 0
  @receipts[ReceiptId(last + 1)] = receipt
}

pub fn Setup.remove_receipt(edit self, id: ReceiptId) {
  claim @differs_only_in_receipts(old self)
  claim every other: ReceiptId {
    @receipts.get(other) == if other == id { none } else { (old @receipts).get(other) }
  }

  @receipts.retain((other, _) => other != id)
}

pub spec fn Setup.cents_spent(self) -> Int { @receipts.values().sum(receipt => receipt.paid.units) }

pub spec fn Setup.cents_allowed(self) -> Int { max(@budget.units - @cents_spent(), 0) }

// What has gone on things that were bought already.
pub fn Setup.spent(self) -> Money {
  claim result.units == @cents_spent() and result >= 0

  var total: Money = 0
  for receipt in @receipts.values() { total += receipt.paid }
  total
}

// What the shopping list may cost.
pub fn Setup.allowance(self) -> Money {
  claim result.units == @cents_allowed()
  claim 0 <= result <= @budget

  max(@budget - @spent(), 0)
}

pub spec fn Setup.differs_only_in_receipts(self, other: Setup) -> Bool {
  identical(self, Setup { ..other, receipts: @receipts })
}

// Buying something changes nothing about who would take it.
pub proof fn buying_changes_no_taste(was: Setup, now: Setup, who: PersonId, id: GiftId) {
  require was.differs_only_in_receipts(now)
  claim if was.suits(who, id) returns _ { now.suits(who, id) returns _ }
  claim if now.suits(who, id) returns _ { was.suits(who, id) returns _ }
  claim if now.suits(who, id) returns answer { was.suits(who, id) == answer }
}
