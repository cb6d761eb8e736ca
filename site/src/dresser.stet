// The controls for laying straw and iron. During a descent or a replay, they show its dressing.
import widgets/list_keys
import widgets/toasts
import ./rules/dressing { Cover }
import ./rules/stair { StepNumber, step_count }
import ./workshop
import ./workshop/setup

table label(cover: Cover) -> Str {
  :bare  => "Bare"
  :straw => "Straw"
  :iron  => "Iron"
}

// What a step gets when it's pressed.
var in_hand = Cover.straw

// A step that already has what's in hand is bared, so a second press takes back the first.
fn press(step: StepNumber) {
  cover = if workshop.dressing.on(step) == @in_hand { Cover.bare } else { @in_hand }
  if not setup.dress(step, cover) {
    missing = if cover == :straw { "bales" } else { "plates" }
    toasts.show("This block has no {missing} left, so step {step} stays as it was.", kind: :warning)
  }
}

pub view Dresser() {
  <section class="dresser" aria-label="The dressing">
    <fieldset disabled={not workshop.is_aiming}>
      <div class="segmented" role="group" aria-label="What to lay">
        for cover in Cover.all {
          <button aria-pressed={cover == @in_hand} on.click={@in_hand = cover}>
            <span class="swatch cover-{cover.name}"></span>
            {label(cover)}
          </button>
        }
      </div>
      <p id="stock" role="status">
        "{setup.stock.bales.with_noun("bale", "bales")} and "
        "{setup.stock.plates.with_noun("plate", "plates")} left"
      </p>
      <div class="row">
        <button disabled={not setup.can_lay_straw_below} on.click={setup.lay_straw_below()}>
          "Straw below the landing"
        </button>
        <button on.click={setup.clear_stair()}>"Clear the stair"</button>
      </div>
      <Steps/>
    </fieldset>
  </section>
}

// The Tab key stops at just one of the steps, and the arrows move along them.
view Steps() {
  var current: StepNumber = 1

  fn follow(event: KeyEvent) {
    move = list_keys.move_for(event.key, :row) else return
    at = list_keys.item_after(move, @current - 1, step_count, :wrap, _ => true) else return
    event.prevent_default()
    Window.focus("step-{at + 1}")
  }

  <div class="steps" role="toolbar" aria-label="The steps" on.keydown={follow(event)}>
    for step in 1..=step_count {
      cover = workshop.dressing.on(step)
      <button
        id="step-{step}"
        class="plain cover-{cover.name}"
        aria-label="Step {step}, {cover.name}"
        tabindex={if step == @current { 0 } else { -1 }}
        on.focus={@current = step}
        on.click={press(step)}
      >
        "{step}"
      </button>
    }
  </div>
}
