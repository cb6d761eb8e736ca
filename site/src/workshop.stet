// The state of the game: the order in hand, the block's history, and which moment of it is shown.
import storage
import ./rules/dressing { Cover, Dressing }
import ./rules/forecast { first_landing }
import ./rules/likeness
import ./rules/order_book { Loss, OrderBook }
import ./rules/orders { Order, whole_kilos }
import ./rules/replay { Replay }
import ./rules/stair { StepNumber }
import ./rules/throw { Throw }
import ./workshop/playback

// Someone who tips the first block without touching a slider sees a good corner come off.
const opening_aim = Throw { tilt: -20, speed: 35, spin: 20 }

live saved = storage.slot(
  "order-book",
  OrderBook {},
  from_text: order_book.read_save,
  on.outside_change: follow_save(),
)

pub live book = @saved.value

// What couldn't be read. The next save mends the damage, so this remembers it for the player.
pub var losses: List<Loss> = if @saved.is_unreadable { [:game] } else { @book.losses }

pub var order = @book.open_order()
pub var history = @book.history(@order)
pub var aim = opening_aim

// The dressing that was last set up again. The block may not have had the stock for all of it.
var recalled = Dressing {}

pub live is_aiming = playback.mode == :between and not @history.is_complete()
pub live is_finished = playback.mode == :between and @history.is_complete()

pub live pose = if @is_aiming { @aim.launch(playback.stone).pose() } else { @history.frames[playback.tick].pose }
pub live descent_number = @history.descent_number(playback.tick) + (if @is_aiming { 1 } else { 0 })
pub live dressing = if @is_aiming { @aim.dressing } else { @history.dressing_at(playback.tick) }
pub live stock = @history.stock().less(@aim.dressing)

pub live fit = likeness.fit(playback.stone, @order.shape)
pub live kilos = whole_kilos(playback.stone)
pub live verdict = @order.verdict(@fit.likeness, @kilos)

pub live landing = first_landing(@history, @aim)

pub live likeness_after_landing =
  @landing?.chips.last().map(chip => likeness.fit(chip.stone_left, @order.shape).likeness)

live padded_dressing = if @landing is some(landing) {
  @aim.dressing.with_straw_below(landing.lowest_step(), @history.stock())
} else {
  @aim.dressing
}

pub live can_lay_straw_below = @is_aiming and @padded_dressing != @aim.dressing

// What the stock didn't stretch to, until the player dresses the stair differently.
pub live left_off = if @is_aiming and @aim.dressing == @recalled.within(@history.stock()) {
  @recalled.without(@aim.dressing)
} else {
  Dressing {}
}

pub fn open(chosen: Order) {
  if chosen == @order { return }
  @order = chosen
  @history = @book.history(chosen)
  @aim = opening_aim
  clear_stair()
  @saved.change(it => it.open = chosen.name)
  playback.stop()
}

pub fn open_next() { open(Order.all[(Int(@order) + 1) % Order.all.size]) }

pub fn start_over() {
  if not save_throws([]) { return }
  @history = Replay(@order.rock, @order.block())
  clear_stair()
  playback.stop()
}

// This leaves the dressing alone, since it may have changed or been spent during a drag.
pub fn set_aim(chosen: Throw) {
  if @is_aiming { @aim = Throw { ..chosen, dressing: @aim.dressing } }
}

// Returns false if the step stays as it was.
pub fn dress(step: StepNumber, cover: Cover) -> Bool {
  @is_aiming and @aim.dressing.lay(step, cover, @history.stock())
}

pub fn lay_straw_below() {
  if @is_aiming { @aim.dressing = @padded_dressing }
}

pub fn clear_stair() {
  @aim.dressing = Dressing {}
  @recalled = Dressing {}
}

pub fn set_up_again(at: Int) {
  claim identical(@history, old @history)
  claim never uses Storage

  if not @is_aiming { return }
  @aim = @history.throw_again(at)
  @recalled = @history.descents[at].throw.dressing
}

pub fn tip() {
  if not @is_aiming or not save_throws(@history.throws() + [@aim]) { return }
  start = @history.frames.size
  @history.tip(@aim)
  clear_stair()
  playback.play_descent(start)
  Window.scroll_into_view("tower")
}

// Returns false if this tab has slept through a change to the block, which it hears of only now.
fn save_throws(throws: [Throw]) -> Bool {
  (job, seen) = (@order, @history.throws())
  @saved.change(it => it.set_throws(job, seen, throws))
}

pub fn dismiss_losses() { @losses = [] }

// Another tab may be working on the same order.
fn follow_save() {
  for loss in @book.losses {
    if not @losses.has(loss) { @losses.push(loss) }
  }

  if @book.has_block(@order, @history.throws()) { return }
  @history = @book.history(@order)
  clear_stair()
  playback.stop()
}

// Stars are booked when the verdict is shown, so that they don't give it away.
task book_stars {
  run while @is_finished
  restart on @order, @verdict

  (job, stars) = (@order, @verdict.stars())
  @saved.change(it => it.award(job, stars))
}
