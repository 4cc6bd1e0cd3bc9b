view Page() {
  <main class="flow"><h1>"Winter Kits for Households"</h1></main>
}
