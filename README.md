# Boulder Down the Tower

A lazy sculptor lets the staircase do the carving. Six customers each want a wheel, a wedge or an
egg, and you get three descents of the tower's 24 steps to knock a block into shape.

    stet run --watch    # serves it at http://127.0.0.1:8080, with Node 22.15 or later
    stet test           # the page's tests need Chromium
    stet prove

It's written in Stet, whose pages are experimental. It has been tried only in Chromium.

## Playing

- Set the block's angle, speed and spin, and **Tip it down**, which scrolls the whole picture into
  view if it has to. You can also drag the stone to turn it, and the arrow for its speed. The red
  part is what the first landing will take. That can be several chips, and the forecast's weight,
  likeness and warning count them all.
- **Dress the steps** while you aim. Pick straw, iron or bare, and press a step's number, which the
  arrow keys also reach. Straw breaks nothing, and iron hits half as hard again. A block has 48
  bales and 6 plates for all three descents, and tipping spends what's laid. Every descent starts
  bare, unless you set one up again.
- **Set up again**, in the list of descents, brings back that descent's angle, speed, spin and
  dressing in place of what's laid, and brings the hanging stone into view. It doesn't tip, and you
  can still change any of it. It's disabled during a descent or the replay, and a finished block
  doesn't have it.
- The forecast follows the stone over straw, to its first landing on a bare or iron step, which the
  small map rings. **Straw below the landing** covers the bare steps below it, while bales last.
- A slab thuds to a stop, and the apprentice has to shove it. A rounded stone rolls by itself.
- Each chip stays on its step, with a numbered tag. **Replay** goes over every descent so far, and
  a row in the table jumps to that chip's break.
- The chalk line is the order, at the stone's own size and center, turned or flipped to fit best.
  Likeness falls with the share of stone outside it. 60%, 72% and 82% each earn a star, if the stone
  is heavy enough.
- Your descents and best stars are kept in the browser. `?` lists the keys.

## The rules

The proofs are about the rules, and don't rule out a crash or a hang. Three things are only tested,
for every rule below: that the page hands the rules the right values, that it shows and draws their
answers, and the browser's storage. A moment is one tick of the physics, or 1/240 of a second.

**A chip only removes stone, and what's left is one piece.** It's proved that:

- The stone is always one convex piece, with its corners on a grid of whole millimeters.
- Each chip makes it smaller, and lost stone never comes back, in that descent or a later one.
- A descent changes nothing about the earlier ones or their chips.
- The stone that tumbles on has the shape that's left.
- The corner that a chip records was on the stone before it, and is gone afterward.

Each crack is checked as it's made, and is refused if it would break these rules. If every crack is
refused, a plain cut takes the corner. It's only tested that real games never need that cut, that
the recorded corner is the one that met the step, and that it's in the piece that falls.

**Impact and sharpness decide a break.** A blow is enough if it's faster than 0.5 m/s, and its speed
times the corner's sharpness reaches the rock's limit. Sharpness is 180° less the corner's angle.
That angle is taken about 20 cm along each side, or less on a small stone, so a tip that has lost
only a crumb still counts as sharp. It's proved that:

- Each chip comes from a blow that was enough, and anything harder or sharper would be enough too.
  A gentle touch or a flat face never is.
- A chip's angle is the one measured at its own corner, just before the moment of its blow.
- When such a blow is found, its corner is gone by the end of that moment, whatever else was struck,
  unless the stone is down to 8 kg or less.

Finding the blows, measuring their speeds and angles, and how deep a crack goes are only tested.

**Straw breaks nothing, and iron hits harder.** It's proved that no chip names a step that has straw
in that descent. It's proved too that a blow on iron counts as one and a half times its speed,
rounded down to whole cm/s, and a blow on a bare step as just its speed. It's only tested that this
figure is the one that goes on to make the chip, that neither cover changes how a stone bounces or
grips, and that on bare steps a throw carves what it did before there was dressing.

**A block gets at most three descents, 48 bales and 6 plates.** That's proved, and so is that no tab
can save a block that has used more straw or iron. It's proved too that:

- A throw is tipped if the block has the stock and a descent left for it.
- Dressing a step changes no other, and is refused only when none of that cover is left.
- **Straw below the landing** goes on just the bare steps below it, from the top down, while bales
  last. Finding the landing is only tested.

**Setting up a descent again changes nothing that's been done.** It's proved that it leaves the
stone, its chips and the descents as they were, and saves nothing. It's proved too that the setup
worked out for a descent has its angle, speed and spin, and its whole dressing if the block has the
stock. Otherwise each cover goes on just its old steps, from the top down, until it runs out. It's
only tested that a button puts its own descent's setup on the controls, that this carves what it
would if set by hand, and that the right steps are named as going without.

**Each chip appears once in the replay, tied to its step.** It's proved that:

- Playing the replay through brings in each chip exactly once, at any frame rate.
- Each chip falls in one descent, and names a step from 1 to 24.
- Each chip weighs what the stone lost by it, so the chips and the stone add up to the block, before
  the weights are rounded.
- Chips are numbered in the order that they break, and those of one moment hardest blow first.

It's only tested that the named step is the one that the corner hit.

**A sale takes a likeness of 60% and the ordered weight.** That's proved, and so is that more stars
take 72% and 82%, and that a closer or heavier stone never earns fewer. Working out the likeness and
the weight is only tested.

**Your blocks and best stars are kept.** It's proved that:

- Saving a result never lowers your best stars, and saving stars or throws changes no other order's.
- A saved block opens with its order's own stone and its saved throws. That they carve the same
  chips as before is only tested.
- A tab can replace a saved block only if it has all of that block's descents.
- If a save can be read whole, that's what opens, and nothing in it is repaired.

It's only tested that damage costs just what's damaged. A block with a throw that's out of range,
malformed or over the stock is replaced with a fresh one. Its customer keeps their best stars if
those can be read, and keeps the block if only the stars can't. A save that can't be read at all,
such as one that's cut short, gives a fresh game. A notice at the top says what was lost, until it's
dismissed or the page is reloaded.

If two tabs save within a few milliseconds, one may still undo the other.

Also only tested: the physics, that no frame shows the stone 10 cm into a step, that every descent
ends at rest within 2 cm of the yard, that the forecast comes true, and that every order can earn
three stars. So is that tipping shows the whole picture, and that neither the picture's movement nor
the second half of a double press changes the throw. No test listens to the sound, reads the words
and numbers that are painted on the canvas, or sees the colors of a highlighted row or a notice.

## Where the brief was silent

- "Angle" is how the block is tilted as it's let go. It always leaves level.
- Blocks are convex and breaks are straight, so a stone has corners but no hollows.
- A break leans toward the face of the step. If that would leave the struck corner on, it goes
  straight across the corner instead. On a sliver where that fails too, it runs between the corner's
  neighbors, or a triangle's corner moves to its middle. A leaning break can run along a whole face,
  so once in a while a light blow takes a large piece.
- A step's nose strikes a corner that's within 9 cm, at the speed of the stone where the nose meets
  it. A tip that overlaps a step's edge by less than 2 cm may slip past it.
- The customer's scale rounds to the nearest kilogram.
- A corner that's struck twice at one moment makes one chip, for the harder blow. One that an
  earlier chip has carried off makes none.
- Equal blows go in a fixed order: those from treads and risers clockwise round the outline, and
  then those from the steps' noses, from the top down.
- A landing lasts a tenth of a second from its first touch of a bare or iron step. The forecast
  looks no further. If it names two steps, the map rings the lower.
- Only numbered steps chip. The loft is wood, and the yard is straw.
- A descent ends with the stone at rest on the yard. Once the straw has stopped it, it drops or
  rocks until it lies still, and nothing chips or shoves it, even if it leans back on the last step.
  The straw holds up a stone that's within 3 cm of balancing on a corner.
- A descent counts once it starts, even if you reload or go to another customer.
- Only throws and their dressing are saved, so a change to the physics changes saved stones, though
  not best stars. Saves from before there was dressing open as bare descents. A tab that's
  still running that older page drops all dressing when it saves, so reload it first.
- A drag is measured on the picture as it looks once it's still, and where it lay at the press. So
  neither the camera's sweep nor a scroll changes the throw.
- A step's riser is the one below its nose.
- Pressing a step that already has the chosen cover bares it.
- Dressing that hasn't been tipped outlasts a look at the replay. It's forgotten on a reload, a
  change of customer or a new block, and when another tab tips or scraps this block.
- **Set up again** can't go over the block's stock. If too little is left for that descent's
  dressing, it still sets the throw, lays each cover from the top down while it lasts, and says
  which steps it has left bare, until you change the dressing.
- If a button scrolls away or is replaced or covered when it's pressed, another press within half a
  second and 32 pixels does nothing. Quick presses all count on one that stays put, such as a step,
  **Slow**, or **Replay** and its **Pause**.
- Tabs that are open on the same order share its block. One that has slept through a descent shows
  the newer block when you next tip or scrap, in place of doing so.

## The code

site/src/rules/ has the rules and the physics, with no state or views. site/src/picture/ draws on
the canvas. workshop.stet has the state, and the files beside it are the views, input and sound. The
longer proofs are in the files that end in _lemmas.stet.

The page uses Stet's look, icons, tabs, dialog, shortcuts, list keys, toasts and data table. It
leaves out tooltips, since nearly every control has its words on it. What **Set up again** had to
leave off is a line under the forecast, since a toast would cover the stone on a phone. The notice
of a damaged save is part of the page for the same reason.
