// The order book in the browser's storage, and what the player is told of any damage to it.
import storage
import ../rules/order_book { Loss, OrderBook }
import ../rules/orders { Order, Stars }
import ../rules/throw { Throw }
import ../workshop

live slot = storage.slot(
  "order-book",
  OrderBook {},
  from_text: order_book.read_save,
  on.outside_change: hear_other_tab(),
)

pub live book = @slot.value

// What couldn't be read. The next save mends the damage, so this remembers it for the player.
pub var losses: List<Loss> = if @slot.is_unreadable { [:game] } else { @book.losses }

// A tab that has slept through another's save comes here just before it makes its own.
fn hear_other_tab() {
  for loss in @book.losses {
    if not @losses.has(loss) { @losses.push(loss) }
  }

  workshop.follow_save()
}

pub fn dismiss_losses() { @losses = [] }

pub fn set_open(order: Order) { @slot.change(it => it.open = order.name) }

// Returns false if the order's saved block is no longer the one that `seen` makes.
pub fn set_throws(order: Order, seen: [Throw], throws: [Throw]) -> Bool {
  @slot.change(it => it.set_throws(order, seen, throws))
}

pub fn award(order: Order, stars: Stars) { @slot.change(it => it.award(order, stars)) }
