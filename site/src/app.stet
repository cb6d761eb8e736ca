import ./stage { Stage }

view Page() {
  <main class="dark">
    <h1>"Boulder Down the Tower"</h1>
    <Stage/>
  </main>
}
