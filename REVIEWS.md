# Reviews

## 2027-01-08, at 8102c24

I found two small bugs in the controls, and none in the carving, the scoring or what's saved.
Throws are angle, speed and spin.

### Bugs

1. **On a phone, a double tap on "Try a new block" changes the spin.**
   - Input: on a touch screen of 390 by 800, tip the Miller's block at (120°, 4.9 m/s, -35 rpm),
     (55°, 0.1 m/s, -105 rpm) and (-50°, 0.7 m/s, 115 rpm). Tap the middle of "Try a new block"
     twice, 0.2 s apart.
   - Right answer: a new block with the sliders still at -50°, 0.7 m/s and 115 rpm, as one tap
     gives. The player never reached for a slider, and "Set up again" is guarded against just this.
   - What it did: the spin became -73 rpm, and the forecast changed with it.
2. **"Dismiss" can hardly be read on the notice of a failed save.**
   - Input: tip once, fill the site's local storage, and tip again.
   - Right answer: a button whose word can be read.
   - What it did: "Your changes couldn't be saved on this device." is clear, but "Dismiss" beside it
     is near-black on dark gray.

### For the owner to decide

- **"Set up again" can give less than the old dressing.** Tip the Miller's opening throw with iron
  on 3 to 6, and press it. Only 3 and 4 get iron, and a line says so. The ticket asks for the stair
  "as it was", and doesn't say what to do when the stock is short.
- **A light break can take a large piece,** as README.md says. For the Carter, (-164°, 5.7 m/s,
  -47 rpm) loses 45.7 kg as chip 3, from a 155° corner whose break is nearly the shallowest there
  is. Of 92,000 chips, one such break was over 50 kg.
- **The table's "Corner" can be far from the corner that's drawn.** For the Admiral, tip (57°,
  1.8 m/s, -83 rpm) twice. Chip 7 is listed at 42°, where its two edges meet at 136°, since the angle
  is taken across the whole tip. That's deliberate, but the page doesn't say so.
- **One unreadable throw in a save blanks every customer's stars,** without a word. I could only
  cause it by editing the save.
- **"Scrap it" can scrap more than was asked about.** Open the question after one descent, finish
  the block in another tab, and accept. The finished block goes, though its stars stay.
- **On a phone held sideways (844 by 390), the descent plays mostly off the screen,** since "Tip it
  down" is far below the picture, and doesn't scroll to it.
- **An old chip can hide the red part where the stone will land.** It does in the first case above.
  The red on the hanging stone still shows.

### What I tried

- 14,500 random games, with extreme throws, long runs of straw, and iron on the landing. Every stone
  reached the yard within 23 s, every forecast came true, each chip broke at the step that it names,
  and no frame was 10 cm into a step. The lightest stone left was 23 kg.
- 6,000 more, some with repeated throws, checking afresh that each outline is convex and inside the
  last. "Straw below the landing" never changed the forecast's chips.
- In Chromium, with real mouse, touch and key events: a double press of "Set up again" at 11 screen
  sizes, the ticket's throws and forecasts, short stock, the shortcuts with and without a dialog, a
  drag that ends off the picture, sorting the table, reloads, two tabs and full storage. Double
  presses on "Show", "Tip it down", "Next customer" and "Scrap it" did no harm.
- Not tried: a real phone, a screen reader, the sound, or another browser.

## 2027-01-08, a second look, at 625cd94

I found two more bugs. Neither changes a chip, a score or a save. The code is the same as in the
review above, so its two bugs are still open.

### Bugs

1. **A stone can stop in midair over the yard, and be sold there.**
   - Input: on a fresh block for the Duchess, tip (103°, 5.6 m/s, -30 rpm), (-18°, 1.3 m/s, 9 rpm)
     and (-130°, 5.8 m/s, 106 rpm) on bare steps. For a single throw, tip the Miller's at (164°,
     5.5 m/s, 87 rpm), and look at the last moment of the replay.
   - Right answer: the stone comes to rest on the yard. It weighs 915 kg, and nothing holds it up.
     The owner has already had the customers stood on the yard, since they floated.
   - What it did: the Duchess's stone hung still, 71 cm above the ground, for as long as "Sold!" was
     shown. The Miller's descent ends 66 cm up. Of 72,000 random descents on bare steps, 270 ended
     more than 10 cm up, and 77 of those were a block's last. With iron, the highest was 98 cm.
2. **Touching the picture just after a descent or a replay can drop the speed to nothing.**
   - Input: tip the Miller's opening throw, wait 4 s, and double-click "Skip to the bottom", letting
     the mouse slip one pixel during the second click. Or let the descent end, and 0.3 s later drag
     20 pixels to the right on the picture.
   - Right answer: the speed stays at 3.5 m/s after the slip, and goes up a little after the drag,
     as when the picture is still.
   - What it did: the speed fell to between 0.0 and 0.4 m/s after the slip, and to 0.0 m/s after the
     drag. A double tap on a 390 by 800 touch screen does it too, and so does a double click on
     "Leave the replay". Half a second after leaving, a click that slipped still took off 1.4 m/s.

### For the owner to decide

- **On a phone, a scroll that starts on a slider changes the throw.** At 390 by 800, a swipe up from
  the left of the Angle slider scrolled the page, and changed -20° to -137°. That's how Chromium's
  sliders work, but they lie between the picture and the steps. A swipe on the picture does no harm.
- **Dragging the curved spin arrow changes the speed,** from 3.5 to 5.2 m/s in my try, and leaves the
  spin. The help says to drag "the arrow", and the picture has two.
- **In the replay, the sliders don't show the throw that's being replayed,** though the steps show
  its dressing. After a reload they read -20°, 3.5 m/s and 20 rpm for every descent.
- **In a window 900 to 1,100 pixels wide, the chips' weights need a sideways scroll.** At 1024 by
  768, the table is cut off in the middle of "Corner".
- **With forced high-contrast colors, the steps' buttons don't show straw or iron.** The picture and
  the small map still do.

### What I tried

- A search of 144,000 games that bred the worst ones, with iron, where the last review drew at
  random. It looked for the lightest stone (7.7 kg), the longest descent (28 s), the most chips (70,
  and 11 on one step), the deepest corner in a step (3 cm), a stone that jumps or goes back over the
  loft, and a drawn chip that differs from its weight (by 1.4 kg at most). Nothing panicked or
  stuck, and no chip's corner was 10 cm to the side of its step. The games with the lightest stone
  and the most chips open and list properly in Chromium.
- In Chromium: blocked and full storage with a change of customer, the Back button, playing by
  keyboard, Ctrl and Alt with a shortcut, a right click during a drag, a double press on "Scrap this
  block", and widths from 320 to 2,560. Aiming over 23 steps of straw took at most 32 ms a move.
  Tones start in a descent and a replay, and stop when muted.
- Not tried: a real phone, a screen reader, listening to the sound, or another browser.
