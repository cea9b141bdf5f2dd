// The form for adding a gift or changing one.
import unicode
import widgets/toasts
import ./catalog
import ./forms { FormDialog, Problem, problems }
import ./party
import ./setup { Count, Gift, GiftId, KindId, Money, Price }

// The form's fields, as they were typed.
data Draft {
  name: Text = "",
  kind: Text = "",
  count: Text = "1",
  value: Text = "",
  contains: Text = "",
  is_for_sale: Bool = true,
}

fn draft_of(gift: Gift) -> Draft {
  Draft {
    name: gift.name,
    kind: "{Int(gift.kind)}",
    count: "{gift.donated}",
    value: "{gift.value}",
    contains: gift.contains.join(", "),
    is_for_sale: gift.is_for_sale,
  }
}

fn read_draft(draft: Draft, id: GiftId?) -> Gift {
  name = Text(unicode.trim(draft.name))
  if name.is_empty() {
    fail Problem { field: "gift-name", message: "Say what the gift is." }
  }

  if catalog.is_gift_name_taken(party.setup, name, id) {
    fail Problem {
      field: "gift-name",
      message: "{name} is on the list already. Change that one, or use another name.",
    }
  }

  kind = read_kind(draft.kind) else fail Problem { field: "gift-kind", message: "Choose a kind." }
  donated = read_count(draft.count) else fail Problem {
    field: "gift-count",
    message: "Enter how many, as a whole number from 0 to 999.",
  }

  value = read_price(draft.value) else fail Problem {
    field: "gift-value",
    message: "Enter what one is worth, such as 4.50, up to 9999.99.",
  }

  contains = draft.contains.split(',')
    .list()
    .map(part => Text(unicode.trim(part)))
    .filter(part => not part.is_empty())
  Gift { name, kind, donated, value, contains, is_for_sale: draft.is_for_sale }
}

fn read_kind(text: Str) -> KindId? {
  party.setup.kinds.keys().first_where(id => "{Int(id)}" == text)
}

fn read_count(text: Str) -> Count? { Count.of(try text.trim().to_int()) }

// Takes "4", "$4.50" and ".50".
fn read_price(text: Str) -> Price? {
  digits = (text.trim().strip_prefix("$") else text).trim()
  Price.of(try Money.read(if digits.starts_with(".") { "0{digits}" } else { Text(digits) }))
}

const changed_elsewhere = "This gift has been changed in another window. Cancel, and open it again."

fn save(id: GiftId?, seen: Gift?, gift: Gift) {
  refusal: Text? = party.enter(entered => {
    if catalog.has_changed(entered, id, seen) { return some(Text(changed_elsewhere)) }
    catalog.save_gift(edit entered, id, gift)
    none
  })

  if refusal is some(message) { fail Problem { message } }
}

fn remove_gift(id: GiftId, seen: Gift?) {
  refusal: Text? = party.enter(entered => {
    if catalog.has_changed(entered, id, seen) { return some(Text(changed_elsewhere)) }
    if catalog.remove_gift(edit entered, id) { return none }
    "Money has been spent on this, so it stays. If it wasn’t bought after all, say so "
      + "on the Shopping screen first."
  })

  if refusal is some(message) { fail Problem { message } }
}

// With no `id`, it adds a gift, and then stays open for the next.
pub view GiftForm(id: GiftId?, on.close) {
  var seen: Gift? = if id is some(known) { party.setup.gifts.get(known) } else { none }
  var draft = @seen.map(draft_of) else Draft {}
  var last_added: Text? = none
  live form = problems()

  fn submit() {
    @last_added = none
    gift = read_draft(@draft, id)
    save(id, @seen, gift)
    if id is not none { return on.close() }
    (@draft, @last_added) = (Draft {}, gift.name)
    Window.focus("gift-name")
  }

  fn remove(known: GiftId) {
    remove_gift(known, @seen)
    toasts.show("Removed the gift. Undo will bring it back.")
    on.close()
  }

  <FormDialog
    title={if id is none { "Add gifts" } else { "Change this gift" }}
    problem={@form.shown}
    submit_label={if id is none { "Add this gift" } else { "Save" }}
    close_label={if id is none { "Close" } else { "Cancel" }}
    on.submit={@form.attempt(() => submit())}
    on.close={on.close()}
  >
    view other_buttons() {
      if id is some(known) {
        <button type="button" class="ghost remove" on.click={@form.attempt(() => remove(known))}>
          "Remove"
        </button>
      }
    }
    <Fields draft={edit @draft}/>
    if id is some(known) and party.setup.bought(known) > 0 {
      <p class="muted">
        "{party.setup.bought(known)} bought so far. A new worth won’t change what was spent."
      </p>
    }
    if @last_added is some(name) {
      <p class="success" role="status">"Added {name}. What’s next?"</p>
    }
  </FormDialog>
}

view Fields(edit draft: Draft) {
  <label>
    "What is it?" <input id="gift-name" autofocus autocomplete="off" value={edit @draft.name}/>
  </label>
  <label>
    "Kind"
    <select id="gift-kind" value={edit @draft.kind}>
      <option value="">"Choose…"</option>
      for id, kind in party.setup.kinds key id {
        <option value="{Int(id)}">"{kind.emoji} {kind.name}"</option>
      }
    </select>
  </label>
  <div class="pair">
    <label>
      "Number donated"
      <input id="gift-count" inputmode="numeric" autocomplete="off" value={edit @draft.count}/>
    </label>
    <label>
      "Worth each ($)"
      <input id="gift-value" inputmode="decimal" autocomplete="off" value={edit @draft.value}/>
    </label>
  </div>
  <label>
    "Contains"
    <input aria-label="Contains" autocomplete="off" value={edit @draft.contains}/>
    <small>"Anything that someone might decline, such as nuts, sugar, wool."</small>
  </label>
  <label>
    <input type="checkbox" checked={edit @draft.is_for_sale}/>
    "We could buy more at this price"
  </label>
}
