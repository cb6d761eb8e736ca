// A game in which a staircase does the carving.
import ./controls { Controls }
import ./ledger { Ledger }
import ./order_card { OrderCard, VerdictCard }
import ./workshop
import ./replay_bar { ReplayBar }
import ./stage { Stage }

view Page() {
  <main class="dark">
    <header>
      <h1>"Boulder Down the Tower"</h1>
      <p>"Why lift a chisel, when you have stairs?"</p>
    </header>
    <div class="theater"><Stage/><ReplayBar/></div>
    <aside>
      <OrderCard/>
      if workshop.is_finished { <VerdictCard/> } else { <Controls/> }
    </aside>
    <Ledger/>
  </main>
}
