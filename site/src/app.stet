// A game in which a staircase does the carving.
import widgets/dialog
import widgets/tabs
import widgets/toasts
import ./controls { Controls }
import ./descents { Descents }
import ./double_press
import ./dresser { Dresser }
import ./ledger { Ledger }
import ./order_card { OrderCard, VerdictCard }
import ./replay_bar { ReplayBar }
import ./rules/orders { Order }
import ./stage { Stage }
import ./toolbar { Toolbar }
import ./words
import ./workshop
import ./workshop/save

view Page() {
  <main class="dark" on.mount={double_press.guard()} on.keydown={toolbar.press(event)}>
    <header>
      <h1>"Boulder Down the Tower"</h1>
      <p>"Why lift a chisel, when you have stairs?"</p>
      <Toolbar/>
    </header>
    if not save.losses.is_empty() { <Losses/> }
    <Customers/>
    <tabs.Panel id="orders" class="workshop">
      <div class="theater"><Stage/><ReplayBar/></div>
      <Dresser/>
      <aside>
        <OrderCard/>
        // With the key, a double press on "Next customer" doesn't pass over one who's finished.
        if workshop.is_finished { <VerdictCard key={workshop.order}/> } else { <Controls/> }
      </aside>
      <Ledger/>
      <Descents/>
    </tabs.Panel>
    <dialog.ConfirmDialog/>
    <toasts.ToastList/>
  </main>
}

view Losses() {
  <div class="losses">
    <p id="damage" role="alert">{save.losses.map(words.loss).join(" ")}</p>
    <button on.click={save.dismiss_losses()}>"Dismiss"</button>
  </div>
}

view Customers() {
  <tabs.Tabs
    id="orders"
    aria-label="Customers"
    items={Order.all}
    selected={workshop.order}
    on.select={workshop.open(value)}
  >
    view label(order) {
      stars = save.book.best_stars(order)
      <span class="token token-{order.shape.name}"></span>
      <span class="customer">{order.customer}</span>
      <span class="earned" role="img" aria-label="{stars} of 3 stars">{words.stars(stars)}</span>
    }
  </tabs.Tabs>
}
