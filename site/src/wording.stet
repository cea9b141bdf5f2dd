// Phrases that several screens use.
import ./setup { Decline, GiftId, Money, Person, PersonId, Setup }

pub fn dollars(amount: Money) -> Text {
  "${(amount.units / 100).with_commas()}.{(amount.units % 100).zero_pad(2)}"
}

pub fn emoji_of(setup: Setup, id: GiftId) -> Text { setup.kinds[setup.gifts[id].kind].emoji }

// "Jigsaw", or "Jigsaw × 2".
pub fn counted(name: Str, count: Int) -> Text {
  if count == 1 { name } else { "{name} × {count}" }
}

pub fn name_of(setup: Setup, decline: Decline) -> Text {
  match decline {
    :kind(id) => setup.kinds.get(id)?.name else ""
    :gift(id) => setup.gifts.get(id)?.name else ""
    :word(text) | :phrase(text) => text
  }
}

pub fn names_of(setup: Setup, people: [PersonId]) -> Text {
  people.map(who => copy setup.people[who].name).join(", ")
}

pub fn declines_of(setup: Setup, person: Person) -> Text {
  person.declines.map(decline => name_of(setup, decline)).join(", ")
}

expect dollars(1_204.05) == "$1,204.05" and dollars(0.5) == "$0.50"
