import ./stage { Stage }

view Page() {
  <main class="game dark">
    <h1 class="sr-only">"Skip It to the Green"</h1>
    <div class="stage"><Stage/></div>
  </main>
}
