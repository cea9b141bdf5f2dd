// Starting afresh, and passing a plan to another computer as a file.
import browser
import icons { Icon }
import json
import uploads
import widgets/dialog
import widgets/menus
import widgets/toasts
import ./example
import ./filling
import ./party
import ./screens

const example_people = example.winter_social().people

// Someone may have used the example as a start, so this goes by who is on the list.
live is_example = party.setup.people == example_people

pub view PlanMenu() {
  var is_opening = false

  <menus.Menu class="ghost">
    view label() { <Icon name={icons.folder_open}/>"Plan" }
    <menus.MenuItem on.click={start_afresh()}>"Start a new plan"</menus.MenuItem>
    <menus.MenuItem on.click={save_copy()}>"Save a copy as a file"</menus.MenuItem>
    <menus.MenuItem on.click={@is_opening = true}>"Open a saved copy"</menus.MenuItem>
    <menus.MenuItem on.click={show_example()}>"Show the example"</menus.MenuItem>
  </menus.Menu>
  if @is_opening { <OpenDialog on.close={@is_opening = false}/> }
}

pub view Notices() {
  if party.is_unreadable {
    <p class="notice" role="alert">
      "The plan that was saved in this browser couldn’t be read, so this is the example."
    </p>
  } else if @is_example {
    <p class="notice">
      <span>
        <b>"This is an example. "</b>
        <span class="wide-only">"Try it out, and then enter your own people and donations."</span>
      </span>
      <button class="primary" on.click={start_afresh()}>"Start our own"</button>
    </p>
  }
}

// The example as it first appeared is nobody's work, so there's no need to ask about that.
fn may_replace(accept: Str) -> Bool {
  if party.setup == example.winter_social() or party.setup == example.blank() { return true }
  await dialog.confirm(
    "Replace the plan that’s here?",
    detail: "To keep it, choose Cancel, and then “Save a copy as a file” from the Plan menu.",
    accept: accept,
    is_destructive: true,
  )
}

action start_afresh() {
  skip if running

  if not await may_replace("Start a new plan") { return }
  party.switch_to(filling.fill(example.blank()))
  screens.show(:people)
}

action show_example() {
  skip if running

  if not await may_replace("Show the example") { return }
  party.switch_to(filling.fill(example.winter_social()))
  screens.show(:bags)
}

fn save_copy() {
  name = if party.setup.occasion.is_empty() {
    "Gift bags"
  } else {
    "{party.setup.occasion} gift bags"
  }

  Files.download(File([json.encode(party.plan)], "{name}.json"))
}

view OpenDialog(on.close) {
  var is_wrong_file = false

  action open(file: File) {
    skip if running

    text = (await Files.read_text(file)) else ""
    if not party.open(text) {
      @is_wrong_file = true
      return
    }

    screens.show(:bags)
    toasts.show("Opened {Files.name(file)}.", kind: :success)
    await on.close()
  }

  <dialog.Dialog aria-label="Open a saved copy" on.close={on.close()}>
    <div class="stack">
      <h2>"Open a saved copy"</h2>
      <p>"It will take the place of the plan that’s here."</p>
      if @is_wrong_file {
        <p class="danger" role="alert">"That file isn’t a plan that was saved from this page."</p>
      }
      <div class="row">
        <uploads.FileButton
          class="primary"
          accept=".json"
          multiple={false}
          on.files={for file in value { open(file) }}
        >
          "Choose the file"
        </uploads.FileButton>
        <button on.click={on.close()}>"Cancel"</button>
      </div>
    </div>
  </dialog.Dialog>
}
