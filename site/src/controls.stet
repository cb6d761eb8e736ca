// The sliders and the button that send the stone down.
import ./rules/throw { Speed, Spin, Throw, Tilt }
import ./words
import ./workshop

pub view Controls() {
  live aim = workshop.aim

  <section class="controls" aria-label="The throw">
    <fieldset disabled={not workshop.is_aiming}>
      <Slider
        label="Angle"
        reading="{@aim.tilt}°"
        setting={@aim.tilt}
        min="-180"
        max="180"
        on.slide={workshop.set_aim(Throw { ..@aim, tilt: Tilt.of(value) else return })}
      />
      <Slider
        label="Speed"
        reading={words.speed(@aim.speed * 10)}
        setting={@aim.speed}
        min="0"
        max="60"
        on.slide={workshop.set_aim(Throw { ..@aim, speed: Speed.of(value) else return })}
      />
      <Slider
        label="Spin"
        reading="{@aim.spin} rpm"
        setting={@aim.spin}
        min="-120"
        max="120"
        on.slide={workshop.set_aim(Throw { ..@aim, spin: Spin.of(value) else return })}
      />
    </fieldset>
    <button class="primary" disabled={not workshop.is_aiming} on.click={workshop.tip()}>
      "Tip it down"
    </button>
  </section>
}

view Slider(label: Str, reading: Str, setting: Int, on.slide: Int, ...input) {
  <label class="slider">
    <span>{label}</span>
    <input
      type="range"
      aria-label={label}
      aria-valuetext={reading}
      ...
      value={setting}
      on.input={on.slide(value)}
    />
    <span class="reading">{reading}</span>
  </label>
}
