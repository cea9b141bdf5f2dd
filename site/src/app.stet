// Gift Bags That Match: the frame of the page.
import icons { Icon }
import widgets/toasts
import ./bags_screen { BagsScreen }
import ./holding
import ./party

view Page() {
  <div class="app" on.keydown.escape={holding.let_go()}>
    <header class="masthead">
      <h1><Icon name={icons.gift}/>"Gift Bags That Match"</h1>
      <div class="row">
        <button class="ghost" disabled={not party.can_undo} on.click={party.undo()}>
          <Icon name={icons.undo_2}/>"Undo"
        </button>
        <button class="ghost" disabled={not party.can_redo} on.click={party.redo()}>
          <Icon name={icons.redo_2}/>"Redo"
        </button>
      </div>
    </header>
    <main class="screen"><BagsScreen/></main>
    <toasts.ToastList/>
  </div>
}
