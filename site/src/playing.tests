// Steps that the page tests share.
import json
import test_tabs { BrowserTab, css, open_blank_tab, wait }
import ./picture/camera { Camera }
import ./rules/order_book { Job, OrderBook }
import ./rules/orders { Order, Stars }
import ./rules/throw { Throw }
import ./rules/vector { Vector }

// Every frame has to be drawn, so a low rate keeps a whole game quick.
pub fn open_game(width: Int = 1280, height: Int = 800, is_touch: Bool = false) -> BrowserTab {
  tab = open_blank_tab()
  if is_touch { tab.add_touch_screen() }
  tab.set_frame_rate(5)
  tab.resize(width, height)
  tab.visit("/")
  tab
}

// Where the middle of an element is on the screen.
pub fn middle_of(tab: BrowserTab, target: Str) -> Vector {
  box = tab.bounding_box(target)
  Vector(box.x + box.width / 2.0, box.y + box.height / 2.0)
}

// A step has to name an element, so this gives the one in front, and where a spot on the screen is
// from its corner.
fn target_for(tab: BrowserTab, spot: Vector) -> (Text, Vector) {
  front = css(if tab.count(css("dialog[open]")) > 0 { "dialog[open]" } else { "main" })
  box = tab.bounding_box(front)
  (front, spot - Vector(box.x, box.y))
}

// Moves the mouse to a spot on the screen, whatever is there.
pub fn point_at_spot(tab: BrowserTab, spot: Vector) {
  (target, place) = target_for(tab, spot)
  tab.point_at(target, place.x, place.y)
}

// Presses whatever is at this spot on the screen.
pub fn press_at(tab: BrowserTab, spot: Vector, is_touch: Bool) {
  if is_touch {
    (target, place) = target_for(tab, spot)
    tab.finger_down(target, place.x, place.y)
    tab.finger_up()
  } else {
    point_at_spot(tab, spot)
    tab.pointer_down()
    tab.pointer_up()
  }
}

pub fn aim(tab: BrowserTab, tilt: Int, speed: Int, spin: Int) {
  tab.type("Angle", "{tilt}")
  tab.type("Speed", "{speed}")
  tab.type("Spin", "{spin}")
}

pub fn throw_and_skip(tab: BrowserTab, tilt: Int, speed: Int, spin: Int) {
  aim(tab, tilt, speed, spin)
  tab.click("Tip it down")
  tab.click("Skip to the bottom")
}

pub fn throw_all(tab: BrowserTab, throws: [Throw]) {
  for throw in throws { throw_and_skip(tab, throw.tilt, throw.speed, throw.spin) }
}

pub fn text_of(tab: BrowserTab, selector: Str) -> Text { tab.texts(css(selector)).join(" | ") }

// The rows of the chips' table. It draws only those that are in view.
pub fn chip_rows(tab: BrowserTab) -> List<Text> {
  tab.texts(css("td .tag, td:not(:first-child)")).chunks(6).map(cells => cells.join(" | "))
}

pub fn has_forecast(tab: BrowserTab, sentence: Str) -> Bool {
  text_of(tab, "#forecast").starts_with(sentence)
}

pub fn choose(tab: BrowserTab, customer: Str) { tab.click(css(".customer", text: customer)) }

// Where a place in the tower is on the canvas.
pub fn pixel_of(tab: BrowserTab, place: Vector, lens: Camera = camera.on_loft) -> Vector {
  box = tab.bounding_box(css("#tower"))
  screen = Vector(box.width, box.height)
  screen / 2.0 + (place - lens.center) * lens.pixels_per_meter(screen)
}

pub fn lay(tab: BrowserTab, cover: Str, steps: [Int]) {
  tab.click(cover)
  for step in steps { tab.click(css("#step-{step}")) }
}

// The steps whose buttons show this cover.
pub fn steps_with(tab: BrowserTab, cover: Str) -> List<Int> {
  tab.texts(css(".steps .cover-{cover}")).filter_map(number => number.to_int())
}

// A save that has these customers' blocks and best stars.
pub fn save_of(jobs: [(Order, List<Throw>, Stars)]) -> Text {
  var book = OrderBook {}
  for (order, throws, best_stars) in jobs { book.jobs[order.name] = Job { throws, best_stars } }
  json.encode(book)
}

// Stores a save as another tab would. A tab that's asleep doesn't hear of it.
pub fn save_elsewhere(tab: BrowserTab, save: Str, is_heard: Bool = true) {
  tab.store(:local, "order-book", save, is_heard: is_heard)
}

// Presses the mouse at a spot on the screen, holds it for a while, moves it and lets go.
pub fn drag(tab: BrowserTab, spot: Vector, hold: Duration, travel: Vector) {
  point_at_spot(tab, spot)
  tab.pointer_down()
  wait(hold)
  point_at_spot(tab, spot + travel)
  tab.pointer_up()
}

// Browsers scroll by whole pixels, so a sliver of one may be left out.
pub fn shows_whole_picture(tab: BrowserTab, height: Int) -> Bool {
  picture = tab.bounding_box(css("#tower"))
  picture.y > -0.5 and picture.y + picture.height < F64(height) + 0.5
}
