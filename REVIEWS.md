# Reviews

## 2027-01-08, at 8102c24

I found two small bugs in the controls, and none in the carving, the scoring or what's saved.
Throws are angle, speed and spin.

### Bugs

1. **On a phone, a double tap on "Try a new block" changes the spin.**
   - Input: on a touch screen of 390 by 800, tip the Miller's block at (120°, 4.9 m/s, -35 rpm),
     (55°, 0.1 m/s, -105 rpm) and (-50°, 0.7 m/s, 115 rpm). Tap the middle of "Try a new block"
     twice, 0.2 s apart.
   - Right answer: a new block with the sliders still at -50°, 0.7 m/s and 115 rpm, as one tap
     gives. The player never reached for a slider, and "Set up again" is guarded against just this.
   - What it did: the spin became -73 rpm, and the forecast changed with it.
2. **"Dismiss" can hardly be read on the notice of a failed save.**
   - Input: tip once, fill the site's local storage, and tip again.
   - Right answer: a button whose word can be read.
   - What it did: "Your changes couldn't be saved on this device." is clear, but "Dismiss" beside it
     is near-black on dark gray.

### For the owner to decide

- **"Set up again" can give less than the old dressing.** Tip the Miller's opening throw with iron
  on 3 to 6, and press it. Only 3 and 4 get iron, and a line says so. The ticket asks for the stair
  "as it was", and doesn't say what to do when the stock is short.
- **A light break can take a large piece,** as README.md says. For the Carter, (-164°, 5.7 m/s,
  -47 rpm) loses 45.7 kg as chip 3, from a 155° corner whose break is nearly the shallowest there
  is. Of 92,000 chips, one such break was over 50 kg.
- **The table's "Corner" can be far from the corner that's drawn.** For the Admiral, tip (57°,
  1.8 m/s, -83 rpm) twice. Chip 7 is listed at 42°, where its two edges meet at 136°, since the angle
  is taken across the whole tip. That's deliberate, but the page doesn't say so.
- **One unreadable throw in a save blanks every customer's stars,** without a word. I could only
  cause it by editing the save.
- **"Scrap it" can scrap more than was asked about.** Open the question after one descent, finish
  the block in another tab, and accept. The finished block goes, though its stars stay.
- **On a phone held sideways (844 by 390), the descent plays mostly off the screen,** since "Tip it
  down" is far below the picture, and doesn't scroll to it.
- **An old chip can hide the red part where the stone will land.** It does in the first case above.
  The red on the hanging stone still shows.

### What I tried

- 14,500 random games, with extreme throws, long runs of straw, and iron on the landing. Every stone
  reached the yard within 23 s, every forecast came true, each chip broke at the step that it names,
  and no frame was 10 cm into a step. The lightest stone left was 23 kg.
- 6,000 more, some with repeated throws, checking afresh that each outline is convex and inside the
  last. "Straw below the landing" never changed the forecast's chips.
- In Chromium, with real mouse, touch and key events: a double press of "Set up again" at 11 screen
  sizes, the ticket's throws and forecasts, short stock, the shortcuts with and without a dialog, a
  drag that ends off the picture, sorting the table, reloads, two tabs and full storage. Double
  presses on "Show", "Tip it down", "Next customer" and "Scrap it" did no harm.
- Not tried: a real phone, a screen reader, the sound, or another browser.
