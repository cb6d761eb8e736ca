// The buttons at the top of the page.
import icons { Icon }
import ./sound

pub view Toolbar() {
  <div class="row tools">
    <button
      class="ghost icon"
      aria-label="Mute"
      aria-pressed={sound.is_muted}
      on.click={sound.toggle()}
    >
      <Icon name={if sound.is_muted { icons.volume_x } else { icons.volume_2 }}/>
    </button>
  </div>
}
