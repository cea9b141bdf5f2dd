// Warnings that stay until they're dismissed. They're saved, so that a reload doesn't lose one.
import json { Json }
import storage
import widgets/toasts

// Two edits may be warned of in the same words, so each warning has an id.
pub data Warning { key id: Text, text: Text }

pub Warning is Json

live standing = storage.slot("gift-bag-warnings", List<Warning>())

pub fn show(raised: [Warning]) {
  if not raised.is_empty() { @standing.change(all => all.extend(raised)) }
}

pub fn take_away(gone: [Warning]) {
  if not gone.is_empty() {
    @standing.change(all => all.retain(warning => not gone.has(warning)))
  }
}

pub view Warnings() {
  for warning in @standing.value { <Toast warning={warning}/> }
}

// A toast that has a button goes when its task is stopped, and so when its warning is taken away.
view Toast(warning: Warning) {
  task stay {
    _ = await toasts.show_with_button(warning.text, "OK", kind: :warning, duration: 0s)
    take_away([warning])
  }
}
