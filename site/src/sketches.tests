// Generated parties. A test draws a sketch or a seed, and makes a party from that.
import random
import ./setup { Decline, Gift, GiftId, Kind, KindId, Money, Person, PersonId, Setup }

pub type Small = Int where 0 <= it <= 7

// All that's written about a generated gift. Its name is a label and a number.
const kind_names: List<Text> = ["Tea", "Socks", "Sweet treats"]
const ingredients: List<Text> = ["nuts", "wool", "sugar", "(dark chocolate)", "peanutbutter"]

pub const labels: List<Text> = [
  "Gift", "Peanut bar", "Wool and silk wrap", "Silk and wool mat", "Dark-chocolate tin",
  "Dark rum chocolate", "Sugar-free mint", "Tea towel",
]

// What someone might type, with where it's found and the kind that it names, worked out by hand.
pub table Word | typed: Str       | found_in: List<Text>                       | kind: Str {
  lilies       | "lilies"         | []                                         | ""
  nuts         | "Nuts"           | ["nuts", "Peanut bar", "peanutbutter"]     | ""
  wool         | "wool"           | ["wool", "Wool and silk wrap", "Silk and wool mat"] | ""
  sugar        | "sugar"          | ["sugar"]                                  | ""
  sugar_free   | "sugar free"     | ["sugar", "Sugar-free mint"]               | ""
  chocolate    | "dark chocolate" | ["(dark chocolate)", "Dark-chocolate tin"] | ""
  allergy      | "nut allergy"    | []                                         | ""
  tea          | "tea"            | ["Tea", "Tea towel"]                       | "Tea"
  sock         | "SOCK"           | ["Socks"]                                  | "Socks"
  treats       | "treats"         | ["Sweet treats"]                           | ""
  sweet_treat  | "sweet treat"    | ["Sweet treats"]                           | "Sweet treats"
}

// What may come between two things in one entry.
pub const joints: List<Text> = [" or no ", " and ", " or ", " & ", "/", ", ", "; "]

pub data GiftSketch {
  kind: Small,
  half_dollars: u8,
  donated: Small,
  is_for_sale: Bool,
  label: Small,
  contains: List<Small>,
}

pub type EntrySketch =
  | typed(first: Word, others: List<(Small, Word)>)
  | phrase(label: Small)  // As the name of a removed gift is kept.

pub data PersonSketch { kind: Small?, gift: Small?, entries: List<EntrySketch> }

pub data Sketch {
  per_bag: (Small, Small, Small),
  gifts: List<GiftSketch>,
  people: List<PersonSketch>,
  dollars: u8,
}

// A generated Sketch is usually tiny. This one has a full table, and often too little money.
pub fn busy_sketch(seed: u32) -> Sketch {
  var rng = random.new(seed)
  gifts = List.filled_by(4 + rng.below(5), _ => GiftSketch {
    kind: Small(rng.below(3)),
    half_dollars: u8(rng.below(16)),
    donated: Small(rng.below(5)),
    is_for_sale: rng.below(4) > 0,
    label: Small(rng.below(8)),
    contains: List.filled_by(rng.below(2), _ => Small(rng.below(5))),
  })

  people = List.filled_by(3 + rng.below(4), _ => {
    words = List.filled_by(3, _ => (Small(rng.below(7)), Word.all[rng.below(Word.all.size)]))
    PersonSketch {
      kind: Small.of(rng.below(64)),
      gift: Small.of(rng.below(12)),
      entries: match rng.below(4) {
        0 => []
        1 => [:phrase(Small(rng.below(8)))]
        else => [:typed(words[0].1, words[1..=rng.below(3)].list())]
      },
    }
  })

  per_bag = (Small(rng.below(3)), Small(1 + rng.below(2)), Small(rng.below(3)))
  Sketch { per_bag, gifts, people, dollars: u8(rng.below(60)) }
}

// A busy party with this many people, and piles of donations. Some are worth only a few cents.
pub fn crowded_party(seed: u32, people: Int) -> Setup {
  var rng = random.new(seed), party = party_from(busy_sketch(seed))
  tastes = party.people.values()
  for at in 0..people {
    party.people[PersonId(at)] = Person { ..tastes[at % tastes.size], name: "Person {at}" }
  }

  party.budget = Money.units(rng.below(400 * people))
  for id in party.gifts.keys() {
    is_cheap = rng.below(3) == 0
    party.gifts[id].value = Money.units(rng.below(if is_cheap { 40 } else { 1200 }))
    party.gifts[id].donated = rng.below(if is_cheap { 300 } else { people + 1 })
  }

  party
}

pub fn party_from(sketch: Sketch) -> Setup {
  var party = Setup { budget: Money.units(Int(sketch.dollars) * 100) }
  for at, count in [sketch.per_bag.0, sketch.per_bag.1, sketch.per_bag.2] {
    party.kinds[KindId(at)] = Kind { name: kind_names[at], per_bag: count % 3 }
  }

  for at, gift in sketch.gifts.first_items(8) { party.gifts[GiftId(at)] = gift_from(gift, at) }
  for at, person in sketch.people.first_items(6) {
    party.people[PersonId(at)] = Person { name: "Person {at}", declines: declines_from(person) }
  }

  party
}

pub fn gift_from(sketch: GiftSketch, number: Int) -> Gift {
  Gift {
    name: "{labels[sketch.label]} #{number.zero_pad(3)}",
    kind: KindId(sketch.kind % 3),
    value: Money.units(Int(sketch.half_dollars % 32) * 50),
    donated: sketch.donated,
    is_for_sale: sketch.is_for_sale,
    contains: sketch.contains.first_items(2).map(pick => copy ingredients[pick % 5]),
  }
}

pub fn declines_from(sketch: PersonSketch) -> List<Decline> {
  var declines = List<Decline>()
  if sketch.kind is some(kind) { declines.push(:kind(KindId(kind % 3))) }
  if sketch.gift is some(gift) { declines.push(:gift(GiftId(gift))) }
  for entry in sketch.entries.first_items(2) {
    declines.push(match entry {
      :phrase(label) => :phrase(labels[label])
      :typed(first, others) => {
        rest = others.first_items(2).map(((joint, word)) => "{joints[joint % 7]}{word.typed}")
        :word("{first.typed}{rest.join("")}")
      }
    })
  }

  declines
}
