import icons { Icon }
import site
import ./views/drill_screen { DrillScreen }

const config = site.Config { base: "./" }

view Page() {
  <div class="page">
    <header class="masthead">
      <h1><Icon name={icons.history}/>"What Was Known Then"</h1>
    </header>
    <main><DrillScreen/></main>
  </div>
}
