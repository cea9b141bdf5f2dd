// Adding people, and what they can choose to decline.
import unicode
import ./entries
import ./naming
import ./setup { Decline, Person, PersonId, Setup }

// A pasted list has a name on each line, where "Smith, Jo" is one name. A single line may have
// several, with commas between them.
pub fn names_in(typed: Str) -> List<Text> {
  lines = typed.lines().filter(line => not line.is_blank())
  parts = if lines.size == 1 { lines[0].split(',').list() } else { lines }
  parts.map(part => Text(unicode.trim(part))).filter(name => not name.is_empty())
}

// Two people can't have one name, or their packing slips couldn't be told apart.
pub fn is_taken(setup: Setup, name: Str, except: PersonId? = none) -> Bool {
  setup.people.any((who, person) => who != except and naming.are_alike(person.name, name))
}

// Returns the names that were left out because someone has them already.
pub fn add_people(edit setup: Setup, names: [Text]) -> List<Text> {
  var taken = List<Text>()
  for name in names {
    if is_taken(setup, name) {
      taken.push(name)
    } else {
      last = setup.people.map((who, _) => Int(who)).max() else 0
      setup.people[PersonId(last + 1)] = Person { name }
    }
  }

  taken
}

// Everything that's known by name: the kinds, what the gifts contain, and the gifts.
pub fn possible_declines(setup: Setup) -> List<Decline> {
  var parts = List<Text>()
  for _, gift in setup.gifts {
    for part in gift.contains {
      if not parts.any(other => naming.are_alike(other, part)) { parts.push(part) }
    }
  }

  setup.kinds.map((id, _) => Decline.kind(id))
    + parts.map(part => Decline.word(part))
    + setup.gifts.map((id, _) => Decline.gift(id))
}

// Someone who types "No nuts" is declining nuts.
pub fn without_no(typed: Str) -> Text {
  (first, rest) = typed.cut(' ')
  if first.lower_ascii() == "no" and rest is some(word) { word.trim() } else { typed }
}

// The names of the gifts that someone won't be given.
pub fn ruled_out(setup: Setup, who: PersonId) -> List<Text> {
  setup.gifts.keys().filter(id => not setup.suits(who, id)).map(id => copy setup.gifts[id].name)
}

// The things that someone typed with "free" after them, which are now ruled out both ways.
pub fn diet_words(person: Person) -> List<Text> {
  var found = List<Text>()
  for decline in person.declines {
    :word(entry) = decline else continue
    for word in entries.avoided_in(unicode.lower(entry)) {
      if not found.has(word) { found.push(word) }
    }
  }

  found
}

// The words that someone has declined but that no gift answers to, which may be misspelled.
pub fn unmatched_words(setup: Setup, who: PersonId) -> List<Text> {
  require setup.people.has(who)
  claim every thing in result {
    every _, gift in setup.gifts { not setup.mentions(gift, thing) }
  }

  // Nothing is passed over in silence. Either it's listed here, or `suits` withholds a gift for it.
  claim every decline in setup.people[who].declines {
    every thing in decline.things() {
      result.has(thing) or any _, gift in setup.gifts { setup.mentions(gift, thing) }
    }
  }

  things = setup.people[who].declines.flat_map(decline => decline.things())
  var unmatched = List<Text>()
  for at, thing in things {
    invariant every earlier in things[..at] {
      unmatched.has(earlier) or any _, gift in setup.gifts { setup.mentions(gift, earlier) }
    }

    is_matched = setup.gifts.any((_, gift) => setup.mentions(gift, thing))
    if not is_matched and not unmatched.has(thing) { unmatched.push(thing) }
  }

  unmatched
}

expect names_in(" Ann, Bob ,, Cy\n") == ["Ann", "Bob", "Cy"]
expect names_in("Smith, Jo\r\n\r\n Lee, Al ") == ["Smith, Jo", "Lee, Al"]
expect names_in(" \n").is_empty()
expect without_no("No nuts") == "nuts" and without_no("note cards") == "note cards"
