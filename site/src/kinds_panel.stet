// The kinds of gift, and how many of each every bag should contain.
import icons { Icon }
import unicode
import widgets/toasts
import ./catalog
import ./party
import ./setup { Kind, KindId, PerBag, Setup }

const pictures: List<Text> = [
  "🎁", "🍵", "☕", "🧦", "🧣", "🧤", "🧩", "📚", "🃏", "🍬", "🍫", "🍪", "🍯", "🍊", "🧼", "🧴",
  "🕯️", "✉️", "🌷", "🧶",
]

// This is outside its view, so that it outlasts a look at another screen.
var new_kind = ""

pub view KindsPanel() {
  fn add() {
    typed = usable_name(@new_kind, none) else return
    party.enter(entered => catalog.add_kind(edit entered, typed))
    @new_kind = ""
  }

  <section class="panel">
    <div>
      <h2>"Every bag should contain"</h2>
      <p class="muted">"These are the essentials. Set a kind to 0 if it’s just nice to have."</p>
    </div>
    <ul aria-label="Kinds of gift" tabindex="-1">
      for id, kind in party.setup.kinds key id { <KindRow id={id} kind={kind}/> }
    </ul>
    <form on.submit={add()}>
      <input
        aria-label="Another kind"
        placeholder="Another kind, such as Books"
        value={edit @new_kind}
      />
      <button>"Add kind"</button>
    </form>
  </section>
}

view KindRow(id: KindId, kind: Kind) {
  <li>
    <select
      aria-label="Picture for {kind.name}"
      value={kind.emoji}
      on.change={set_picture(id, value)}
    >
      for picture in pictures { <option value={picture}>{picture}</option> }
    </select>
    <input aria-label="Name of {kind.name}" value={kind.name} on.change={rename(id, value)}/>
    <div class="stepper">
      <button
        class="icon"
        aria-label="Fewer {kind.name}"
        disabled={kind.per_bag == 0}
        on.click={step(id, -1)}
      >
        <Icon name={icons.minus}/>
      </button>
      <output aria-label="{kind.name} in each bag">"{kind.per_bag}"</output>
      <button
        class="icon"
        aria-label="More {kind.name}"
        disabled={kind.per_bag == setup.max_per_bag}
        on.click={step(id, 1)}
      >
        <Icon name={icons.plus}/>
      </button>
    </div>
    <small class="muted">
      <span class="supply">{supply(party.setup, id)}</span>
      if not catalog.has_gifts(party.setup, id) {
        <button class="link" aria-label="Remove {kind.name}" on.click={remove(id)}>"Remove"</button>
      }
    </small>
  </li>
}

fn supply(entered: Setup, id: KindId) -> Text {
  stock = entered.gifts.keys()
    .filter(gift => entered.is_of_kind(gift, id))
    .sum(gift => entered.stock(gift))
  needed = entered.people.keys().sum(who => entered.needed(who, id))
  if needed == 0 { "{stock} on the table" } else { "{stock} on the table, {needed} needed" }
}

// Says why, if the name won't do.
fn usable_name(typed: Str, id: KindId?) -> Text? {
  name = Text(unicode.trim(typed))
  if name.is_empty() {
    toasts.show("A kind needs a name.", kind: :warning)
  } else if catalog.is_kind_name_taken(party.setup, name, id) {
    toasts.show("There’s already a kind called {name}.", kind: :warning)
  } else {
    return name
  }

  none
}

fn rename(id: KindId, typed: Str) {
  name = usable_name(typed, id) else return
  party.enter(entered => catalog.rename_kind(edit entered, id, name))
}

fn set_picture(id: KindId, emoji: Str) {
  party.enter(entered => if edit entered.kinds.get(id) is some(kind) { kind.emoji = emoji })
}

fn step(id: KindId, change: Int) {
  party.enter(entered => {
    if edit entered.kinds.get(id) is some(kind)
        and PerBag.of(kind.per_bag + change) is some(count) {
      kind.per_bag = count
    }
  })
}

fn remove(id: KindId) {
  party.enter(entered => catalog.remove_kind(edit entered, id))
}
