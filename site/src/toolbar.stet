// The buttons at the top of the page, the help, and the keyboard's shortcuts.
import icons { Icon }
import widgets/dialog
import widgets/shortcuts { Command }
import ./controls
import ./sound
import ./workshop/playback

type Action = tip | skip | replay | mute | help

live commands = [
  Command { id: Action.tip, label: "Tip the stone down", keys: "t" },
  Command { id: Action.skip, label: "Skip to the end", keys: "s" },
  Command { id: Action.replay, label: "Replay or pause", keys: "r" },
  Command { id: Action.mute, label: "Sound on or off", keys: "m" },
  Command { id: Action.help, label: "This help", keys: "?" },
]

var listener = shortcuts.Listener()
var shows_help = false

pub fn press(event: KeyEvent) {
  chosen = @listener.press(event, @commands) else return
  match chosen {
    :tip => controls.tip()
    :skip => playback.stop()
    :replay => playback.play_or_pause()
    :mute => sound.toggle()
    :help => @shows_help = true
  }
}

pub view Toolbar() {
  <div class="row tools">
    <button
      class="ghost icon"
      aria-label="Mute"
      aria-pressed={sound.is_muted}
      on.click={sound.toggle()}
    >
      <Icon name={if sound.is_muted { icons.volume_x } else { icons.volume_2 }}/>
    </button>
    <button class="ghost" aria-label="How to play" on.click={@shows_help = true}>
      <Icon name={icons.book_open}/>
      <span class="wide-only">"How to play"</span>
    </button>
  </div>
  if @shows_help { <Help/> }
}

view Help() {
  <dialog.Dialog aria-label="Help" on.close={@shows_help = false}>
    <div class="stack">
      // Otherwise the button gets the focus, and a small screen opens at the end of the help.
      <h2 tabindex="-1" autofocus style.outline="none">"Let the stairs do the carving"</h2>
      <p>
        "Set the block's angle, speed and spin, and tip it down. You can also drag the stone to "
        "turn it, and drag the arrow for its speed. The red part is what the first landing will take."
      </p>
      <p>
        "A corner breaks if it lands hard enough, and the sharper it is, the less that takes. What "
        "breaks off is gone for good."
      </p>
      <p>
        "While you aim, you can dress the steps. Pick straw or iron and press a step's number, or "
        "reach it with the arrow keys. Straw breaks nothing, and iron hits half as hard again. "
        "Neither changes how the stone bounces. The forecast follows it over straw, to its first "
        "landing on a bare or iron step, which is ringed on the small map."
      </p>
      <p>
        "A block has 48 bales and 6 plates for all three descents. Each dressed step takes one, and "
        "tipping spends it, even if the stone never touches it. Every descent starts bare. "
        "“Straw below the landing” protects the stone from there down, while bales last."
      </p>
      <p>
        "“Set up again”, in the list of descents, brings back that descent's angle, speed, spin and "
        "dressing, without tipping the stone. It takes new straw and iron, so if the block is short, "
        "it lays what's left from the top down."
      </p>
      <p>
        "After three descents, the customer holds the stone against the chalk line. A likeness of "
        "60% earns one star, 72% two and 82% three, as long as the stone is still heavy enough."
      </p>
      <shortcuts.Sheet commands={@commands}/>
      <button class="primary" on.click={@shows_help = false}>"Back to work"</button>
    </div>
  </dialog.Dialog>
}
