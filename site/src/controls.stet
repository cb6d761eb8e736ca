// The sliders and the button that send the stone down.
import ./rules/forecast { Landing }
import ./rules/orders { whole_kilos }
import ./rules/throw { Speed, Spin, Throw, Tilt }
import ./stage
import ./words
import ./workshop
import ./workshop/playback
import ./workshop/preview
import ./workshop/setup

pub fn tip() {
  if workshop.tip() { stage.bring_into_view() }
}

pub view Controls() {
  live aim = setup.aim

  <section class="controls" aria-label="The throw">
    <p id="wanted">
      <span class="token token-{workshop.order.shape.name}"></span>
      "Wanted: {workshop.order.shape.with_article} of at least {workshop.order.least_kilos} kg"
    </p>
    <p class="advice">{words.advice(workshop.order)}</p>
    <fieldset disabled={not workshop.is_aiming}>
      <Slider
        label="Angle"
        reading="{@aim.tilt}°"
        setting={@aim.tilt}
        min="-180"
        max="180"
        on.slide={setup.set_aim(Throw { ..@aim, tilt: Tilt.of(value) else return })}
      />
      <Slider
        label="Speed"
        reading={words.speed(@aim.speed * 10)}
        setting={@aim.speed}
        min="0"
        max="60"
        on.slide={setup.set_aim(Throw { ..@aim, speed: Speed.of(value) else return })}
      />
      <Slider
        label="Spin"
        reading="{@aim.spin} rpm"
        setting={@aim.spin}
        min="-120"
        max="120"
        on.slide={setup.set_aim(Throw { ..@aim, spin: Spin.of(value) else return })}
      />
    </fieldset>
    <p id="forecast">
      if workshop.is_aiming {
        if preview.landing is some(landing) {
          <Forecast landing={landing}/>
        } else {
          "It will reach the yard without a chip."
        }
      } else if playback.mode == :descending {
        "The stairs are at work."
      } else {
        "You're watching the replay."
      }
    </p>
    left_off = words.covers(setup.left_off)
    if not left_off.is_empty() {
      <p id="left-off" class="warning" role="alert">
        "This block has too little left, so it goes without {left_off}."
      </p>
    }
    <button class="primary" disabled={not workshop.is_aiming} on.click={tip()}>
      "Tip it down"
    </button>
  </section>
}

view Forecast(landing: Landing) {
  live chips = landing.chips

  if preview.likeness_after_landing is some(likeness) {
    steps = words.steps(@chips.map(chip => chip.blow.step))
    weight = words.kilos(@chips.sum(chip => chip.doubled_area))
    "{steps} will chip off {weight}, for a likeness of "
    <strong
      class.success={likeness > workshop.fit.likeness}
      class.danger={likeness < workshop.fit.likeness}
    >
      "{likeness}%"
    </strong>
    "."
  } else {
    "It will land on step {landing.step} without a chip."
  }
  if @chips.last() is some(chip) and whole_kilos(chip.stone_left) < workshop.order.least_kilos {
    <strong class="danger">" That leaves it too light."</strong>
  } else {
    " The rest is up to the stairs."
  }
}

view Slider(label: Str, reading: Str, setting: Int, on.slide: Int, ...input) {
  <label class="slider">
    <span>{label}</span>
    <input
      type="range"
      aria-label={label}
      aria-valuetext={reading}
      ...
      value={setting}
      on.input={on.slide(value)}
    />
    <span class="reading">{reading}</span>
  </label>
}
