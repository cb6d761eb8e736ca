// The order book in the browser's storage, and what the player is told of any damage to it.
import storage
import ../rules/order_book { Loss, OrderBook }
import ../rules/orders { Order, Stars }
import ../rules/throw { Throw }
import ../workshop

const slot_name = "order-book"

live slot = storage.slot(
  slot_name,
  OrderBook {},
  from_text: order_book.read_save,
  on.outside_change: hear_other_tab(),
)

pub live book = @slot.value

// What the notice tells the player. The next save mends the damage, so this has to remember it.
pub var losses: List<Loss> = losses_in_storage()

fn losses_in_storage() -> List<Loss> {
  text = Storage.get(:local, slot_name) else return []
  order_book.losses_in(text)
}

// A tab that has slept through another's save comes here just before it makes its own. A save that
// can't be read at all never gets here, since an open tab keeps the book that it has.
fn hear_other_tab() {
  for loss in losses_in_storage() {
    if not @losses.has(loss) { @losses.push(loss) }
  }

  workshop.follow_save()
}

pub fn dismiss_losses() { @losses = [] }

pub fn set_open(order: Order) { @slot.change(it => it.open = order.name) }

// Returns false if the order's saved block is no longer the one that `seen` makes.
pub fn set_throws(order: Order, seen: [Throw], throws: [Throw]) -> Bool {
  @slot.change(it => it.set_throws(order, seen, throws))
}

pub fn award(order: Order, stars: Stars) { @slot.change(it => it.award(order, stars)) }
