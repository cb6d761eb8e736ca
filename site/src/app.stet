// A game in which a staircase does the carving.
import ./controls { Controls }
import ./order_card { OrderCard, VerdictCard }
import ./workshop
import ./stage { Stage }

view Page() {
  <main class="dark">
    <header>
      <h1>"Boulder Down the Tower"</h1>
      <p>"Why lift a chisel, when you have stairs?"</p>
    </header>
    <div class="theater"><Stage/></div>
    <aside>
      <OrderCard/>
      if workshop.is_finished { <VerdictCard/> } else { <Controls/> }
    </aside>
  </main>
}
