// The state of the game: the order in hand, the block's history, and which moment of it is shown.
import storage
import ./rules/likeness
import ./rules/order_book { Loss, OrderBook }
import ./rules/orders { Order, whole_kilos }
import ./rules/replay { Replay }
import ./rules/throw { Throw }
import ./workshop/playback
import ./workshop/setup

live saved = storage.slot(
  "order-book",
  OrderBook {},
  from_text: order_book.read_save,
  on.outside_change: follow_save(),
)

pub live book = @saved.value

// What couldn't be read. The next save mends the damage, so this remembers it for the player.
pub var losses: List<Loss> = if @saved.is_unreadable { [:game] } else { @book.losses }

pub var order = @book.open_order()
pub var history = @book.history(@order)

pub live is_aiming = playback.mode == :between and not @history.is_complete()
pub live is_finished = playback.mode == :between and @history.is_complete()

pub live pose = if @is_aiming {
  setup.aim.launch(playback.stone).pose()
} else {
  @history.frames[playback.tick].pose
}

pub live descent_number = @history.descent_number(playback.tick) + (if @is_aiming { 1 } else { 0 })

pub live dressing = if @is_aiming {
  setup.aim.dressing
} else {
  @history.dressing_at(playback.tick)
}

pub live fit = likeness.fit(playback.stone, @order.shape)
pub live kilos = whole_kilos(playback.stone)
pub live verdict = @order.verdict(@fit.likeness, @kilos)

pub fn open(chosen: Order) {
  if chosen == @order { return }
  @order = chosen
  @history = @book.history(chosen)
  setup.reset_aim()
  setup.clear_stair()
  @saved.change(it => it.open = chosen.name)
  playback.stop()
}

pub fn open_next() { open(Order.all[(Int(@order) + 1) % Order.all.size]) }

pub fn start_over() {
  if not save_throws([]) { return }
  @history = Replay(@order.rock, @order.block())
  setup.clear_stair()
  playback.stop()
}

pub fn tip() {
  if not @is_aiming or not save_throws(@history.throws() + [setup.aim]) { return }
  start = @history.frames.size
  @history.tip(setup.aim)
  setup.clear_stair()
  playback.play_descent(start)
  Window.scroll_into_view("tower")
}

// Returns false if this tab has slept through a change to the block, which it hears of only now.
fn save_throws(throws: [Throw]) -> Bool {
  (job, seen) = (@order, @history.throws())
  @saved.change(it => it.set_throws(job, seen, throws))
}

pub fn dismiss_losses() { @losses = [] }

// Another tab may be working on the same order.
fn follow_save() {
  for loss in @book.losses {
    if not @losses.has(loss) { @losses.push(loss) }
  }

  if @book.has_block(@order, @history.throws()) { return }
  @history = @book.history(@order)
  setup.clear_stair()
  playback.stop()
}

// Stars are booked when the verdict is shown, so that they don't give it away.
task book_stars {
  run while @is_finished
  restart on @order, @verdict

  (job, stars) = (@order, @verdict.stars())
  @saved.change(it => it.award(job, stars))
}
