import icons { Icon }
import site
import ./views/order_screen { OrderScreen }

// The built page works from any folder.
const config = site.Config { base: "./" }

view Page() {
  <div class="app">
    <header class="masthead">
      <span class="wordmark"><Icon name={icons.snowflake}/>"Winter Kits"</span>
    </header>
    <main class="screen"><OrderScreen/></main>
  </div>
}
