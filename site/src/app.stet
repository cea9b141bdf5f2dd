// Gift Bags That Match: the frame of the page.
import icons { Icon }
import ./bags_screen { BagsScreen }

view Page() {
  <div class="app">
    <header class="masthead">
      <h1><Icon name={icons.gift}/>"Gift Bags That Match"</h1>
    </header>
    <main class="screen"><BagsScreen/></main>
  </div>
}
