// Who gets a bag, and what each would rather not get.
import avatar { Avatar }
import icons { Icon }
import text_search
import unicode
import widgets/combobox { MultiSelect, Option }
import widgets/toasts
import ./party
import ./roster
import ./setup { Decline, Person, PersonId }
import ./wording

pub view PeopleScreen() {
  <section class="panel">
    <h2>"Who gets a bag?"</h2>
    <AddPeople/>
    if party.setup.people.is_empty() {
      <p class="empty">"Nobody is on the list yet."</p>
    } else {
      <div class="headings" aria-hidden="true"><b>"Name"</b><b>"Would rather not get"</b></div>
      <ul class="people" aria-label="People" tabindex="-1">
        for who, person in party.setup.people key who { <PersonRow who={who} person={person}/> }
      </ul>
    }
  </section>
}

// This is outside its view, so that it outlasts a look at another screen.
var new_names = ""

view AddPeople() {
  var problem: Text? = none

  fn add() {
    names = roster.names_in(@new_names)
    if names.is_empty() {
      @problem = "Type a name first."
      return
    }

    taken = party.enter(setup => roster.add_people(edit setup, names))
    @new_names = taken.join("\n")
    @problem = if taken.is_empty() { none } else { already_listed(taken.join(", ")) }
    if taken.size < names.size {
      toasts.show("Added {(names.size - taken.size).with_noun("person", "people")}.", duration: 2s)
    }
  }

  <form class="add" on.submit={add()}>
    <label>
      "Add names"
      <textarea
        rows="1"
        aria-label="Add names"
        value={edit @new_names}
        on.keydown.enter.prevent={add()}
      ></textarea>
      <small>"Type one and press Enter, or paste a whole list."</small>
    </label>
    <button class="primary"><Icon name={icons.plus}/>"Add"</button>
  </form>
  if @problem is some(message) { <p class="danger" role="alert">{message}</p> }
}

fn already_listed(names: Str) -> Text {
  "Already on the list: {names}. For someone else of that name, add an initial."
}

fn rename(who: PersonId, typed: Str) {
  name = Text(unicode.trim(typed))
  if name.is_empty() { return toasts.show("A name can’t be blank.", kind: :warning) }
  if roster.is_taken(party.setup, name, except: who) {
    return toasts.show(already_listed(name), kind: :warning)
  }

  party.enter(setup => if edit setup.people.get(who) is some(person) { person.name = name })
}

fn remove(who: PersonId, name: Str) {
  toasts.show("Removed {name}. Undo will bring them back.")
  party.enter(setup => setup.people.retain((other, _) => other != who))
}

fn set_declines(who: PersonId, earlier: [Decline], options: [Option]) {
  var declines = List<Decline>()
  for option in options {
    decline = decline_for(option, earlier)
    if option != nothing_more and not declines.has(decline) { declines.push(decline) }
  }

  party.enter(setup => if edit setup.people.get(who) is some(person) { person.declines = declines })
}

view PersonRow(who: PersonId, person: Person) {
  <li>
    <Avatar name={person.name} aria-hidden="true"/>
    <input
      class="who"
      aria-label="Name of {person.name}"
      value={person.name}
      on.change={rename(who, value)}
    />
    <Declines who={who} person={person}/>
    <button
      class="ghost icon"
      aria-label="Remove {person.name}"
      on.click={remove(who, person.name)}
    >
      <Icon name={icons.trash_2}/>
    </button>
  </li>
}

live possible = roster.possible_declines(party.setup)

view Declines(who: PersonId, person: Person) {
  var search = ""
  live offered = options_for(@search)
  live ruled_out = roster.ruled_out(party.setup, who)

  <div class="declines">
    <MultiSelect
      aria-label="{person.name} would rather not get"
      placeholder={if person.declines.is_empty() { "Would rather not get…" } else { "" }}
      allows_custom={true}
      chosen={person.declines.map(option_for)}
      options={@offered}
      on.search={@search = value}
      on.change={set_declines(who, person.declines, value)}
    >
      view row(option) {
        is_word = option.value == option.label or option == as_typed(option.label)
        if is_word { "Anything with “{option.label}”" } else { {option.label} }
      }
    </MultiSelect>
    if not @ruled_out.is_empty() { <small>"Won’t get: {@ruled_out.join(", ")}"</small> }
    for i, word in roster.unmatched_words(party.setup, who) key i {
      <small class="warning">"No gift mentions “{word}” so far."</small>
    }
    for word in roster.diet_words(person) {
      <small class="warning">"To keep out only {word}, enter just “{word}”."</small>
    }
  </div>
}

// Enter picks the first option, so that's the word as it was typed, or nothing. Otherwise "nut"
// would decline only the first gift that has nuts, and an empty field would decline the first kind.
fn options_for(search: Str) -> List<Option> {
  known = @possible.map(option_for).filter(option => text_search.contains(option.label, search))
  if search.is_blank() { return [nothing_more] + known }

  word = roster.without_no(search.trim())
  [as_typed(word)] + known.filter(option => option != option_for(:word(word)))
}

const nothing_more = Option { value: "nothing:", label: "Nothing more" }

// This has a value of its own, or the field would leave it out once the word had been chosen.
fn as_typed(word: Str) -> Option { Option { value: "typed:{word}", label: word } }

// A word is its own value, as the field expects of something that was typed.
fn option_for(decline: Decline) -> Option {
  label = wording.name_of(party.setup, decline)
  match decline {
    :kind(id) => Option { value: "kind:{Int(id)}", label: "{label} (any)" }
    :gift(id) => Option { value: "gift:{Int(id)}", label }
    :word(word) => Option { value: word, label }
    :phrase(name) => Option { value: "phrase:{name}", label }
  }
}

fn decline_for(option: Option, earlier: [Decline]) -> Decline {
  earlier.first_where(decline => option_for(decline) == option)
    else @possible.first_where(decline => option_for(decline) == option)
    else :word(roster.without_no(option.label))
}
