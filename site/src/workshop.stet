// The order in hand and its block, and each thing that changes them. The rest of the game's state
// is in workshop/.
import ./rules/likeness
import ./rules/orders { Order, whole_kilos }
import ./rules/replay { Replay }
import ./rules/throw { Throw }
import ./workshop/playback
import ./workshop/save
import ./workshop/setup

pub var order = Order.miller
pub var history = Replay(@order.rock, @order.block())

pub live is_aiming = playback.mode == :between and not @history.is_complete()
pub live is_finished = playback.mode == :between and @history.is_complete()

pub live pose = if @is_aiming {
  setup.aim.launch(playback.stone).pose()
} else {
  @history.frames[playback.tick].pose
}

pub live descent_number = @history.descent_number(playback.tick) + (if @is_aiming { 1 } else { 0 })

pub live dressing = if @is_aiming {
  setup.aim.dressing
} else {
  @history.dressing_at(playback.tick)
}

pub live fit = likeness.fit(playback.stone, @order.shape)
pub live kilos = whole_kilos(playback.stone)
pub live verdict = @order.verdict(@fit.likeness, @kilos)

// This runs before the page is first drawn. The vars can't start from the save, since its file and
// this one import each other, and either may start first.
task resume {
  @order = save.book.open_order()
  load_block()
}

pub fn open(chosen: Order) {
  if chosen == @order { return }
  @order = chosen
  setup.reset_aim()
  load_block()
  save.set_open(chosen)
}

pub fn open_next() { open(Order.all[(Int(@order) + 1) % Order.all.size]) }

pub fn start_over() {
  if save_throws([]) { load_block() }
}

// Another tab may be working on the same order.
pub fn follow_save() {
  if not save.book.has_block(@order, @history.throws()) { load_block() }
}

// Puts the order's saved block in place of the one in hand.
fn load_block() {
  @history = save.book.history(@order)
  setup.clear_stair()
  playback.stop()
}

// Returns whether a descent has begun.
pub fn tip() -> Bool {
  if not @is_aiming or not save_throws(@history.throws() + [setup.aim]) { return false }
  start = @history.frames.size
  @history.tip(setup.aim)
  setup.clear_stair()
  playback.play_descent(start)
  true
}

// Returns false if this tab has slept through a change to the block, which it hears of only now.
fn save_throws(throws: [Throw]) -> Bool { save.set_throws(@order, @history.throws(), throws) }

// Stars are booked when the verdict is shown, so that they don't give it away.
task book_stars {
  run while @is_finished
  restart on @order, @verdict

  save.award(@order, @verdict.stars())
}
