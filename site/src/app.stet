// A game in which a staircase does the carving.
import ./controls { Controls }
import ./stage { Stage }

view Page() {
  <main class="dark">
    <header>
      <h1>"Boulder Down the Tower"</h1>
      <p>"Why lift a chisel, when you have stairs?"</p>
    </header>
    <div class="theater"><Stage/></div>
    <aside><Controls/></aside>
  </main>
}
