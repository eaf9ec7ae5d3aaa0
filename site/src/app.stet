import ./stage { Stage }

view Page() {
  <main class="shop dark">
    <header>
      <h1>"The Grocer’s " <em>"Orange Pyramid"</em></h1>
    </header>
    <Stage/>
  </main>
}
