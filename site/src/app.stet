// Gift Bags That Match: the frame of the page.
import icons { Icon }
import widgets/dialog
import widgets/tabs
import widgets/toasts
import ./bags_screen { BagsScreen }
import ./gifts_screen { GiftsScreen }
import ./holding
import ./party
import ./people_screen { PeopleScreen }
import ./plan_menu { Notices, PlanMenu }
import ./print_screen { PrintScreen }
import ./screens { Screen }
import ./shopping_screen { ShoppingScreen }
import ./warnings { Warnings }

view Page() {
  <div class="app" on.keydown.escape={holding.let_go()}>
    <header class="masthead">
      <h1><Icon name={icons.gift}/>"Gift Bags That Match"</h1>
      <div class="row">
        <button class="ghost" disabled={not party.can_undo} on.click={party.undo()}>
          <Icon name={icons.undo_2}/>"Undo"
        </button>
        <button class="ghost" disabled={not party.can_redo} on.click={party.redo()}>
          <Icon name={icons.redo_2}/>"Redo"
        </button>
        <PlanMenu/>
      </div>
    </header>
    <tabs.Tabs
      id="steps"
      class="steps"
      aria-label="Steps"
      items={Screen.all}
      selected={screens.current}
      on.select={screens.show(value)}
    >
      view label(screen) {
        <span class="step" aria-hidden="true">"{Int(screen) + 1}"</span> {screen.label}
      }
    </tabs.Tabs>
    <main>
      <Notices/>
      <tabs.Panel id="steps" class="screen screen-{screens.current.name}">
        match screens.current {
          :people => <PeopleScreen/>
          :gifts => <GiftsScreen/>
          :bags => <BagsScreen/>
          :shopping => <ShoppingScreen/>
          :print => <PrintScreen/>
        }
      </tabs.Panel>
    </main>
    <toasts.ToastList class.raised={holding.held is not none}/>
    <Warnings/>
    <dialog.ConfirmDialog/>
  </div>
}
