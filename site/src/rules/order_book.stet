// What's kept between visits. A descent follows from its throw and dressing, so only those are
// saved.
import json { Json }
import ./orders { Order, Stars }
import ./replay { Replay, descents_per_block }
import ./throw { Throw, stock_after }

// A block that has used more than its stock can't be read.
type Throws = List<Throw> where not stock_after(it).is_overdrawn()

pub data Job { throws: Throws = [], best_stars: Stars = 0 }
pub Job is Json

pub data OrderBook { open: Text = "", jobs: Map<Text, Job> = Map() }
pub OrderBook is Json

// A part of a save that couldn't be read.
pub type Loss = game | block(Order) | stars(Order)

// Each of these reads one half of a Job, and passes over the other.
data ThrowsPart is Json { throws: Throws = [] }
data StarsPart is Json { best_stars: Stars = 0 }

// Keeps all that can be read. It's none if the customers' parts can't be told apart.
pub fn read_save(text: Str) -> OrderBook? {
  claim if json.try_decode<OrderBook>(text) is some(whole) { identical(result, some(whole)) }

  json.try_decode<OrderBook>(text) else salvage(text).map(((book, _)) => book)
}

// What `read_save` has to leave out of this save.
pub fn losses_in(text: Str) -> List<Loss> {
  claim if json.try_decode<OrderBook>(text) is not none { result.is_empty() }

  if json.try_decode<OrderBook>(text) is not none { return [] }
  (_, losses) = salvage(text) else return [:game]
  losses
}

fn salvage(text: Str) -> (OrderBook, List<Loss>)? {
  lenient = json.Options { allow_duplicates: true, keep_deeper_raw: true }
  save = json.parse_with(text, lenient) catch _ { return none }
  var book = OrderBook { open: save.at("open").as_text() else "" }
  var losses = List<Loss>()
  for job in try save.at("jobs").as_object() {
    (name, part) = (job.name, job.value.json())
    throws = json.try_decode<ThrowsPart>(part)?.throws
    stars = json.try_decode<StarsPart>(part)?.best_stars
    book.jobs[name] = Job { throws: throws else [], best_stars: stars else 0 }
    order = Order.from_name(name) else continue
    if throws is none { losses.push(:block(order)) }
    if stars is none { losses.push(:stars(order)) }
  }

  (book, losses)
}

pub fn OrderBook.open_order(self) -> Order { Order.from_name(@open) else :miller }

pub fn OrderBook.best_stars(self, order: Order) -> Stars {
  @jobs.get(order.name)?.best_stars else 0
}

spec fn OrderBook.throws(self, order: Order) -> [Throw] {
  if @jobs.get(order.name) is some(job) { job.throws } else { [] }
}

// The claims' own account of which throws count, apart from the code's in `block_throws`.
spec fn OrderBook.first_three(self, order: Order) -> [Throw] {
  @throws(order)[..min(@throws(order).size, 3)]
}

// The saved throws that make the order's block. The page never saves more than three, but a save
// that's been edited by hand can have more. That doesn't count as damage, and the rest are ignored.
fn OrderBook.block_throws(self, order: Order) -> [Throw] {
  job = @jobs.get(order.name) else return []
  job.throws[..min(job.throws.size, descents_per_block)]
}

// Whether the order's saved block is the one that these throws make.
pub fn OrderBook.has_block(self, order: Order, throws: [Throw]) -> Bool {
  @block_throws(order) == throws
}

// The order's own block, after the throws that were saved for it.
pub fn OrderBook.history(self, order: Order) -> Replay {
  claim result.carving.rock == order.rock and result.carving.block == order.block()
  claim result.descents.size == @first_three(order).size
  claim every at, trip in result.descents { trip.throw == @throws(order)[at] }

  var history = Replay(order.rock, order.block())
  throws = @block_throws(order)
  for done, throw in throws {
    invariant history.descents.size == done and history.throws() == throws[..done]

    prove not stock_after(@throws(order)[..done + 1]).is_overdrawn()
    history.tip(throw)
  }

  history
}

// `seen` has the throws of the block that the player was looking at. Returns false if that's
// no longer the one that's saved, or if `throws` would take more than a block's stock.
pub fn OrderBook.set_throws(edit self, order: Order, seen: [Throw], throws: [Throw]) -> Bool {
  claim every any_order: Order { @best_stars(any_order) == (old self).best_stars(any_order) }
  claim every other: Order { other == order or @throws(other) == (old self).throws(other) }

  // A block is only ever replaced by someone who has seen all of its descents.
  claim result == ((old self).first_three(order) == seen and not stock_after(throws).is_overdrawn())
  claim if result { @throws(order) == throws } else { identical(self, old self) }

  // Whatever a tab sends, no saved block has used more than its stock.
  claim every any_order: Order {
    @throws(any_order).sum(throw => throw.dressing.count(:straw)) <= 48
      and @throws(any_order).sum(throw => throw.dressing.count(:iron)) <= 6
  }

  if not @has_block(order, seen) or stock_after(throws).is_overdrawn() { return false }
  @jobs.get_or_insert(order.name, Job {}).throws = throws
  true
}

pub fn OrderBook.award(edit self, order: Order, stars: Stars) {
  claim @best_stars(order) == max(stars, old @best_stars(order))
  claim every any_order: Order { @best_stars(any_order) >= (old self).best_stars(any_order) }
  claim every other: Order {
    other == order or @best_stars(other) == (old self).best_stars(other)
  }

  claim every any_order: Order { @throws(any_order) == (old self).throws(any_order) }

  edit job = @jobs.get_or_insert(order.name, Job {})
  job.best_stars = max(job.best_stars, stars)
}
