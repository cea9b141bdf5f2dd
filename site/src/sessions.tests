// Whole sittings at the page, as lists of steps. Each step is checked against what the volunteers
// would remember: what they paid, what they packed and what they pinned.
import json
import random
import ./bag { Bag, Item, pinned }
import ./budgeting
import ./catalog
import ./filling
import ./helpers { picks_in }
import ./model
import ./moves { Pick, Place }
import ./plan { Plan }
import ./refilling
import ./roster
import ./setup { Budget, Gift, GiftId, KindId, Money, PersonId, Receipt, Setup }
import ./shopping_list
import ./sketches {
  GiftSketch, PersonSketch, Sketch, Small, busy_sketch, declines_from, gift_from, party_from,
}
import ./spending
import ./spending_model
import ./tally

// A number picks one of the things, people or gifts that there are by then.
type Step =
  | move(thing: u8, to: u8)
  | swap(first: u8, second: u8)
  | pack(who: u8, is_packed: Bool)
  | tick_off(gift: u8)
  | record(gift: u8, count: Small, quarters: u8)
  | sell_out(row: u8)
  | correct(receipt: u8, quarters: u8?)  // With none, it's only the payer that's new.
  | stop_at(quarters: u8?)
  | reopen
  | enter(Entry)

type Entry =
  | budget(dollars: u8)
  | per_bag(kind: u8, count: Small)
  | add_gift(GiftSketch)
  | change_gift(gift: u8, to: GiftSketch)
  | remove_gift(gift: u8)
  | not_bought(receipt: u8)
  | add_person
  | remove_person(who: u8)
  | decline(who: u8, what: PersonSketch)

fn one_of<T: Copy>(choices: [T], pick: u8) -> T? {
  if choices.is_empty() { none } else { choices[pick % choices.size] }
}

fn make_entry(edit party: Setup, entry: Entry, turn: Int) {
  (gifts, people) = (party.gifts.keys(), party.people.keys())
  match entry {
    :budget(dollars) => party.budget = Money.units(Int(dollars % 64) * 100)
    :per_bag(kind, count) => party.kinds[KindId(kind % 3)].per_bag = count % 3
    :add_gift(gift) => catalog.save_gift(edit party, none, gift_from(gift, 100 + turn))
    :change_gift(pick, gift) =>
      catalog.save_gift(edit party, one_of(gifts, pick), gift_from(gift, 100 + turn))
    :remove_gift(pick) => _ = catalog.remove_gift(edit party, one_of(gifts, pick) else return)
    :not_bought(pick) => party.remove_receipt(one_of(party.receipts.keys(), pick) else return)
    :add_person => _ = roster.add_people(edit party, ["Guest {turn}"])
    :remove_person(pick) => party.people.retain((who, _) => who != one_of(people, pick))
    :decline(pick, what) =>
      party.people[one_of(people, pick) else return].declines = declines_from(what)
  }
}

// What's picked up in a step, and where it goes.
fn trips_of(plan: Plan, step: Step) -> List<(Pick, Place)> {
  picks = picks_in(plan)
  match step {
    :move(thing, to) => {
      pick = one_of(picks, thing) else return []
      places = plan.bags.map(bag => Place.bag(bag.owner)) + [Place.spare]
      [(pick, one_of(places.filter(place => place != pick.place), to) else return [])]
    }
    :swap(a, b) => {
      first = one_of(picks, a) else return []
      others = picks.filter(pick => pick.place != first.place and pick.gift != first.gift)
      second = one_of(others, b) else return []
      [(first, second.place), (second, first.place)]
    }
    else => []
  }
}

fn receipt_of(plan: Plan, step: Step) -> Receipt? {
  :record(pick, count, quarters) = step else return none
  gift = try one_of(plan.setup.gifts.keys(), pick)
  Receipt { gift, count: 1 + count, paid: in_quarters(quarters) }
}

fn in_quarters(count: u8) -> Money { Money.units(Int(count) * 25) }

fn amount_of(quarters: u8?) -> Budget? { Budget(in_quarters(try quarters)) }

fn take_step(plan: Plan, step: Step, turn: Int) -> Plan {
  match step {
    :move(_, _) | :swap(_, _) => match trips_of(plan, step) {
      [(pick, to)] => moves.move(plan, pick, to) catch _ { plan }
      [(first, _), (second, _)] => moves.swap(plan, first, second) catch _ { plan }
      else => plan
    }
    :pack(pick, is_packed) =>
      moves.set_packed(plan, one_of(plan.setup.people.keys(), pick) else return plan, is_packed)
    :tick_off(pick) =>
      shopping_list.tick_off(plan, one_of(shopping_list.rows(plan), pick)?.gift else return plan)
    :record(_, _, _) => spending.record(plan, receipt_of(plan, step) else return plan).plan
    :sell_out(pick) =>
      spending.sell_out(plan, one_of(shopping_list.rows(plan), pick)?.gift else return plan).plan
    :correct(pick, quarters) => {
      id = one_of(plan.setup.receipts.keys(), pick) else return plan
      paid = quarters.map(in_quarters) else plan.setup.receipts[id].paid
      spending.correct(plan, id, paid, "Payer {turn}").plan
    }
    :stop_at(quarters) => budgeting.set_stop_at(plan, amount_of(quarters))
    :reopen => json.try_decode<Plan>(json.encode(plan)) else panic("a saved plan can be read")
    :enter(entry) => {
      var party = copy plan.setup
      make_entry(edit party, entry, turn)
      refilling.refill(plan, party)
    }
  }
}

// Money is spent by ticking off or recording, and changes only if someone says that it was never
// spent, or corrects the amount.
fn expect_money_remembered(before: Plan, step: Step, after: Plan) {
  change = match step {
    :tick_off(pick) => one_of(shopping_list.rows(before), pick)?.total.units else 0
    :record(_, _, _) => receipt_of(before, step)?.paid.units else 0
    :correct(pick, some(quarters)) if one_of(before.setup.receipts.values(), pick) is some(was) =>
      (in_quarters(quarters) - was.paid).units
    :enter(:not_bought(pick)) => -(one_of(before.setup.receipts.values(), pick)?.paid.units else 0)
    else => 0
  }

  expect (after.setup.spent() - before.setup.spent()).units == change
}

// A bag keeps its tick only with the same things in it, and never loses it without a notice.
fn expect_ticks_true(before: Plan, after: Plan) {
  for bag in after.bags {
    earlier = before.layout().bag_of(bag.owner)
    if bag.is_packed { expect earlier.is_packed and bag.items == earlier.items }
    expect moves.to_repack(before.layout(), after).has(bag.owner)
      == (earlier.is_packed and not bag.is_packed)
  }
}

fn count(items: [Item], item: Item) -> Int { items.count(other => other == item) }

fn settled(bag: Bag) -> List<Item> { bag.items.filter(item => bag.is_packed or item.is_pinned) }

// What's pinned or packed stays unless it's declined, or there are now too few of it to go round.
fn expect_settled_kept(before: Plan, after: Plan) {
  party = after.setup
  set_aside = before.spare.filter(item => item.is_pinned)
  all = before.bags.flat_map(settled) + set_aside
  enough = party.gifts.keys()
    .filter(id => { all.count(item => item.gift == id) <= model.stock(party, id) })

  for item in set_aside {
    if enough.has(item.gift) { expect count(after.spare, item) == count(set_aside, item) }
  }

  for bag in after.bags {
    earlier = before.layout().bag_of(bag.owner)
    staying = settled(earlier).filter(item => {
      enough.has(item.gift) and not model.is_declined(party, bag.owner, item.gift)
    })

    // A bag that has lost its tick is shared out again, apart from its pins.
    for item in staying.filter(item => item.is_pinned) {
      expect count(bag.items, item) == count(staying, item)
    }

    if earlier.is_packed and staying == earlier.items { expect bag.is_packed }
    for item in earlier.to_buy {
      if item.is_pinned and count(bag.to_buy, item) < count(earlier.to_buy, item) {
        expect is_out_of_reach(after, bag.owner, item.gift)
      }
    }
  }
}

// Whether listing a gift would break a rule, even if the page gave up the extras that it chose.
fn is_out_of_reach(plan: Plan, who: PersonId, id: GiftId) -> Bool {
  party = plan.setup
  gift = party.gifts.get(id) else return true
  var bare = plan.layout()
  for edit bag in bare.bags { bag.to_buy.retain(item => item.is_pinned) }
  without_extras = Plan(party, bare)
  not gift.is_for_sale
    or model.is_declined(party, who, id)
    or gift.value > without_extras.money_left()
    or essentials_wait(plan)
}

fn essentials_wait(plan: Plan) -> Bool {
  summary = tally.summary(plan)
  summary.missing > summary.not_for_sale
}

// Every place holds what it did, but for the things that were carried.
fn expect_only_carried(before: Plan, trips: [(Pick, Place)], after: Plan) {
  var expected = picks_in(before)
  for (pick, to) in trips {
    expected[expected.find(pick) else panic("it was picked")].place = to
  }

  found = picks_in(after)
  for pick in found + expected {
    expect pick.is_to_buy or found.count(p => p == pick) == expected.count(p => p == pick)
  }

  for bag in after.bags {
    is_touched = trips.any(((pick, to)) => {
      not pick.is_to_buy and (pick.place == :bag(bag.owner) or to == :bag(bag.owner))
    })

    expect bag.is_packed == (before.layout().bag_of(bag.owner).is_packed and not is_touched)
  }
}

fn expect_same_things(before: Plan, after: Plan) {
  expect after.spare == before.spare
  for at, bag in after.bags {
    expect bag.items == before.bags[at].items
    expect sorted(bag.to_buy) == sorted(before.bags[at].to_buy)
  }
}

fn sorted(items: [Item]) -> List<Item> { items.sorted_by(item => (item.gift, item.is_pinned)) }

// Sharing out afresh fills the most gaps that it can around what's pinned and packed, and leaves
// nothing that a move or a swap would even out.
fn expect_best_around_settled(earlier: Plan, party: Setup) {
  plan = filling.fill(party, earlier.layout())
  model.expect_even(plan)
  model.expect_topped_up(plan)
  bags = plan.bags.map(bag => Bag { ..bag, items: settled(bag), to_buy: pinned(bag.to_buy) })
  free = (
    plan.bags.filter(bag => not bag.is_packed).flat_map(bag => bag.items) + plan.spare
  ).filter(item => not item.is_pinned)
  expect model.count_missing(party, plan.bags)
    == model.fewest_missing(party, bags, free.map(item => item.gift))
}

// One press of "Raise it to" leaves no essential missing that money could buy.
fn expect_raise_enough(plan: Plan) {
  if not model.wants_money(plan) { return }
  offered = budgeting.budget_to_offer(plan) else panic("no generated party needs a million")
  expect is_enough(plan, offered)

  // It's no more than the price of the gaps as they stand, if that would do.
  priced = tally.summary(plan).budget_needed
  expect offered <= priced or not is_enough(plan, priced)
}

fn is_enough(plan: Plan, budget: Budget) -> Bool {
  not model.wants_money(refilling.refill(plan, Setup { ..plan.setup, budget }))
}

// The step is taken again with no amount to stop at, to see just what difference that makes.
fn expect_amount_followed(before: Plan, step: Step, turn: Int, after: Plan) {
  expect after.setup.stop_at
    == if step is :stop_at(quarters) { amount_of(quarters) } else { before.setup.stop_at }
  if after.setup.stop_at is none or after == before { return }
  if step is :stop_at(_) { return model.expect_stopped(after) }

  // Making a plan again may reorder a bag's list, and so change what a step picks. So both are.
  limited = take_step(Plan(before.setup, before.layout()), step, turn)
  blank = take_step(Plan(Setup { ..before.setup, stop_at: none }, before.layout()), step, turn)
  model.expect_no_more_than(blank, limited)
  expect limited.bags.map(bag => sorted(pinned(bag.to_buy)))
    == blank.bags.map(bag => sorted(pinned(bag.to_buy)))

  match step {
    :move(_, _) | :swap(_, _) => model.expect_stopped(after)
    :correct(_, _) if after.setup.spent() != before.setup.spent() => model.expect_stopped(after)
    :enter(_) => if lists_of(after) != lists_of(before) { model.expect_stopped(after) }
    else => expect limited.bags == blank.bags
  }
}

fn lists_of(plan: Plan) -> List<List<Item>> { plan.bags.map(bag => sorted(bag.to_buy)) }

fn sit_through(seed: u32, steps: [Step]) {
  var plan = filling.fill(party_from(busy_sketch(seed)))
  for turn, step in steps {
    after = take_step(plan, step, turn)
    model.expect_rules_kept(after)
    expect_money_remembered(plan, step, after)
    expect_amount_followed(plan, step, turn, after)
    for bag in after.bags {
      expect tally.usable_spares(after, bag) == model.spares_for(after, bag)
    }

    if step is not :pack(_, _) { expect_ticks_true(plan, after) }
    match step {
      :move(_, _) | :swap(_, _) => if after != plan {
        expect_only_carried(plan, trips_of(plan, step), after)
        model.expect_topped_up(after)
      }
      :pack(_, _) | :reopen => {
        expect after.setup == plan.setup
        expect_same_things(plan, after)
      }
      :enter(_) => expect_settled_kept(plan, after)
      :stop_at(_) => {
        expect_only_carried(plan, [], after)
        expect_settled_kept(plan, after)
      }
      :record(_, _, _) => if receipt_of(plan, step) is some(receipt) {
        listed = spending_model.delivered(plan, receipt.gift, receipt.count)
        spending_model.expect_list_kept(listed, after)
        expect pinned(after.spare) == pinned(plan.spare)
      }
      :sell_out(pick) => if one_of(shopping_list.rows(plan), pick) is some(row) {
        spending_model.expect_list_kept(spending_model.sold_out(plan, row.gift), after)
        expect after.spare == plan.spare and not after.setup.gifts[row.gift].is_for_sale
      }
      :correct(_, _) => if after.setup.spent() == plan.setup.spent() {
        expect_same_things(plan, after)
      } else {
        expect_only_carried(plan, [], after)
      }
      :tick_off(_) => expect after.setup.spent() + after.cost() == plan.setup.spent() + plan.cost()
    }

    plan = after
  }

  expect_best_around_settled(plan, plan.setup)
  expect_raise_enough(plan)
}

// Some pins, ticks and purchases, so that the steps that follow have something to disturb.
fn warm_up(seed: u32) -> List<Step> {
  var rng = random.new(seed)
  List.filled_by(6, _ => {
    (a, b) = (u8(rng.below(256)), u8(rng.below(256)))
    [Step.move(a, b), Step.swap(a, b), Step.pack(a, true), Step.tick_off(a)][rng.below(4)]
  })
}

test "no sitting breaks a rule, or forgets what was spent, packed or pinned" (
  seed: u32,
  steps: List<Step>,
) {
  set_time_limit(120s)
  sit_through(seed, warm_up(seed) + steps.first_items(10))
}

test "every step of a sitting keeps to an amount to stop at" (
  seed: u32,
  quarters: u8,
  steps: List<Step>,
) {
  set_time_limit(120s)
  start: List<Step> = [:enter(:budget(63)), :stop_at(quarters % 100)]
  sit_through(seed, start + warm_up(seed) + steps.first_items(6))
}

test "no trip to the shop moves a thing, or changes more of the list than it has to" (
  seed: u32,
  dollars: u8,
) {
  set_time_limit(120s)
  var rng = random.new(seed)
  trip = List.filled_by(8, _ => {
    (pick, count, quarters) = (u8(rng.below(256)), Small(rng.below(4)), u8(rng.below(40)))
    match rng.below(8) {
      0 | 1 => Step.sell_out(pick)
      2 => Step.correct(pick, quarters)
      3 => Step.correct(pick, none)
      4 => Step.reopen
      else => Step.record(pick, count, quarters)
    }
  })

  sit_through(seed, [Step.enter(:budget(dollars))] + warm_up(seed).first_items(3) + trip)
}

test "the budget that's offered is enough, whatever has been moved, packed or bought" (
  seed: u32,
  dollars: u8,
  steps: List<Step>,
) {
  set_time_limit(120s)
  var plan = filling.fill(party_from(Sketch { ..busy_sketch(seed), dollars: dollars % 16 }))
  for turn, step in warm_up(seed) + steps.first_items(4) {
    plan = take_step(plan, step, turn)
    expect_raise_enough(plan)
  }
}

test "the most gaps are filled when packed bags have to be opened" (seed: u32, pick: u8) {
  set_time_limit(120s)
  var plan = filling.fill(party_from(busy_sketch(seed)))
  for who in plan.setup.people.keys() { plan = moves.set_packed(plan, who, true) }

  // A newcomer lacks everything, and so has a use for whatever comes free.
  fussy = PersonSketch { kind: Small(pick % 3), gift: none, entries: [] }
  for entry in [Entry.remove_gift(pick), Entry.decline(pick, fussy)] {
    var party = copy plan.setup
    for turn, change in [Entry.add_person, entry] { make_entry(edit party, change, turn) }
    expect_best_around_settled(plan, party)
  }
}

// A sitting that ends by ticking off the whole list. The shop has a plain gift of each kind.
fn finished_plan(seed: u32) -> Plan {
  var party = party_from(Sketch { ..busy_sketch(seed), dollars: 200 })
  for id in party.kinds.keys() {
    party.gifts[GiftId(50 + Int(id))] = Gift { name: "Gift #05{Int(id)}", kind: id, value: 2 }
  }

  var plan = filling.fill(party)
  for turn, step in warm_up(seed) { plan = take_step(plan, step, turn) }
  for row in shopping_list.rows(plan) { plan = shopping_list.tick_off(plan, row.gift) }
  plan
}

test "an empty kind that isn't essential changes nothing, at any point in a sitting" (
  seed: u32,
  steps: List<Step>,
) {
  set_time_limit(120s)
  var plan = filling.fill(party_from(busy_sketch(seed)))
  for turn, step in warm_up(seed) + steps.first_items(4) {
    plan = take_step(plan, step, turn)
    var party = copy plan.setup
    catalog.add_kind(edit party, "Books")
    added = refilling.refill(plan, party)
    catalog.remove_kind(edit party, party.kinds.key_at(3))
    for after in [added, refilling.refill(added, party)] {
      expect_same_things(plan, after)
      expect_only_carried(plan, [], after)
    }
  }
}

// A change to what's for sale. All but the first are to gifts that only a shop has.
type ShopChange =
  | flip(gift: u8)
  | add(GiftSketch)
  | change(gift: u8, to: GiftSketch)
  | remove(gift: u8)

fn change_shop(edit party: Setup, change: ShopChange, turn: Int) {
  unstocked = party.gifts.keys().filter(id => model.stock(party, id) == 0)
  match change {
    :flip(pick) => {
      edit gift = party.gifts[one_of(party.gifts.keys(), pick) else return]
      gift.is_for_sale = not gift.is_for_sale
    }
    :add(gift) => catalog.save_gift(edit party, none, shop_gift(gift, turn))
    :change(pick, gift) =>
      catalog.save_gift(edit party, one_of(unstocked, pick), shop_gift(gift, turn))
    :remove(pick) => _ = catalog.remove_gift(edit party, one_of(unstocked, pick) else return)
  }
}

fn shop_gift(sketch: GiftSketch, turn: Int) -> Gift {
  Gift { ..gift_from(sketch, 100 + turn), donated: 0 }
}

test "with the essentials on the table, what's for sale changes only the list, as a swap does" (
  seed: u32,
  changes: List<ShopChange>,
) {
  set_time_limit(120s)
  var plan = finished_plan(seed)
  if model.count_missing(plan.setup, plan.bags) > 0 { return }
  for turn, change in changes.first_items(6) {
    var party = copy plan.setup
    change_shop(edit party, change, turn)
    after = refilling.refill(plan, party)
    model.expect_rules_kept(after)
    expect_only_carried(plan, [], after)
    expect_settled_kept(plan, after)

    // A new name alone leaves the list as it was.
    if lists_of(after) != lists_of(plan) or (change is not :change(_, _) and party != plan.setup) {
      expect lists_of(after) == lists_of(filling.shop_again(party, plan.layout()))
    }

    plan = after
  }
}

test "most finished plans do have their essentials on the table" {
  plans = List.filled_by(100, seed => finished_plan(u32(seed)))
  expect plans.count(plan => model.count_missing(plan.setup, plan.bags) == 0) > 50
}
