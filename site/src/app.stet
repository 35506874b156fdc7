view Page() {
  <main class="flow narrow"><h1>"Skip It to the Green"</h1></main>
}
