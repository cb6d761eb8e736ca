# Boulder Down the Tower

This is a game for the browser, in which a lazy sculptor lets the staircase do the carving. Six
customers each want a wheel, a wedge or an egg. You tip a rough block down the tower's 24 steps, and
the corners that land hard break away. After three descents, the customer judges what's left.

## Starting it

The game is written in Stet, whose pages are experimental, and it has been tried only in Chromium.
Run these commands from the project's folder.

    stet run --watch    # Serves the game at http://127.0.0.1:8080. It needs Node 22.15 or later.
    stet test           # Runs the tests. Those of the page need Chromium.
    stet prove          # Proves the claims.

## A first game

A new game opens on the Miller, who wants a wheel of at least 550 kg from a block of 1,166 kg. For
each row below, set the three sliders and press **Tip it down**. Watch the stone fall, or press
**Skip to the bottom**. The arrow keys move a slider by one notch.

| Descent | Angle | Speed | Spin |
|-|-|-|-|
| 1 | 120° | 4.9 m/s | -35 rpm |
| 2 | 55° | 0.1 m/s | -105 rpm |
| 3 | -50° | 0.7 m/s | 115 rpm |

The stone loses 37 chips, and ends at 739 kg with a likeness of 85%, which earns three stars. Press
**Next customer** to go on, or **Try a new block** to start this order again. The `?` key opens the
help, which lists the other keys.

## The rules

Each subject has its rules, and then those that are proved for every game. The rest are
[only tested](#what-is-only-tested). A moment is one tick of the physics, or 1/240 of a second.

### Aiming

You set the block's angle, speed and spin. The angle is how the block is tilted as it's let go, and
it always leaves level. Tipping scrolls the whole picture into view if it has to.

You can also drag the stone to turn it, and drag the straight arrow for its speed. A drag is
measured on the picture as it looks once it's still, and where it lay at the press. So neither the
camera's sweep nor a scroll changes the throw.

### The forecast

The forecast follows the stone over any straw, to its first landing on a bare or iron step. A
landing lasts a tenth of a second from its first touch, and the forecast looks no further. The small
map rings that step, or the lower one if the forecast names two.

The red part of the stone is what the landing will take. That can be several chips, and the
forecast's weight, likeness and warning count them all.

### The descent

A descent counts once it starts, even if you reload or go to another customer. A slab thuds to a
stop, and the apprentice has to shove it, but a rounded stone rolls by itself.

A descent ends with the stone at rest on the yard. Once the yard's deep bedding has stopped it, it
drops or rocks until it lies still. Nothing chips or shoves it then, even if it leans back on the
last step. The bedding holds up a stone that's within 3 cm of balancing on a corner.

It's proved that:

- A block gets at most three descents.
- A throw is tipped if the block has a descent left for it, and the straw and iron that it needs.
- A descent changes nothing about the earlier ones or their chips.

### When a corner breaks

Only the numbered steps strike blows, since the loft is wood and the yard is soft. A step strikes
with its tread, its nose, and its riser, which is the one below its nose. A nose strikes a corner
that's within 9 cm, at the speed of the stone where the nose meets it. A tip that overlaps a step's
edge by less than 2 cm may slip past it.

A blow is enough if it's faster than 0.5 m/s, and its speed times the corner's sharpness reaches the
rock's limit. Sharpness is 180° less the corner's angle. That angle is taken about 20 cm along each
side, or less on a small stone, so a tip that has lost only a crumb still counts as sharp.

A corner that's struck twice at one moment makes one chip, for the harder blow. One that an earlier
chip has carried off makes none. Equal blows go in a fixed order: first those from treads and
risers, clockwise round the outline, and then those from the steps' noses, from the top down.

It's proved that:

- Each chip comes from a blow that was enough, and anything harder or sharper would be enough too.
  A gentle touch or a flat face never is.
- A chip's angle is the one measured at its own corner, just before the moment of its blow.
- When such a blow is found, its corner is gone by the end of that moment, whatever else was struck,
  unless the stone is down to 8 kg or less.

### What a chip takes

Breaks are straight, so a stone has corners but no hollows. A break leans toward the face of the
step. It can run along a whole face, so once in a while a light blow takes a large piece. If it
would leave the struck corner on, it goes straight across the corner instead.

Each crack is checked as it's made, and is refused if it would break the rules below. If every crack
is refused, as on a sliver, a plain cut takes the corner. That runs between the corner's neighbors,
or moves a triangle's corner to its middle.

It's proved that:

- The stone is always one convex piece, with its corners on a grid of whole millimeters.
- Each chip makes it smaller, and lost stone never comes back, in that descent or a later one.
- The stone that tumbles on has the shape that's left.
- The corner that a chip records was on the stone before it, and is gone afterward.
- Each chip weighs what the stone lost by it, so the chips and the stone add up to the block, before
  the weights are rounded.

### Straw and iron

While you aim, you can dress the steps, with straw to spare the stone or iron to hit it harder. Pick
straw, iron or bare, and press a step's number, which the arrow keys also reach. Pressing a step
that already has the chosen cover bares it. Neither cover changes how a stone bounces or grips.

Each dressed step takes a bale or a plate from the block's stock, and tipping spends what's laid.
Every descent starts bare, unless you set one up again. Dressing that hasn't been tipped outlasts a
look at the replay. It's forgotten on a reload, a change of customer or a new block, and when
another tab tips or scraps this block.

It's proved that:

- No chip names a step that has straw in that descent.
- A blow on iron counts as one and a half times its speed, rounded down to whole cm/s. A blow on a
  bare step counts as just its speed.
- A block uses at most 48 bales and 6 plates in all, and no tab can save one that has used more.
- Dressing a step changes no other, and is refused only when none of that cover is left.
- **Straw below the landing** goes on just the bare steps below it, from the top down, while bales
  last.

### Setting up a descent again

**Set up again**, in the list of descents, puts that descent's setup in place of the one that you
have, and brings the hanging stone into view. It doesn't tip, and you can still change any of it. If
the stock is short, the page says which steps it has left bare, until you change the dressing. The
button is disabled during a descent or the replay, and a finished block doesn't have it.

It's proved that:

- Setting up leaves the stone, its chips and the descents as they were, and saves nothing.
- The setup that's worked out for a descent has its angle, speed and spin, and its whole dressing if
  the block has the stock. Otherwise each cover goes on just its old steps, from the top down, until
  it runs out.

### The replay

Each chip stays on its step, with a numbered tag, and has a row in the table. **Replay** goes over
every descent so far, and a row's button jumps to that chip's break.

It's proved that:

- Playing the replay through brings in each chip exactly once, at any frame rate.
- Each chip falls in one descent, and names a step from 1 to 24.
- Chips are numbered in the order that they break, and those of one moment hardest blow first.

### The verdict

The chalk line is the order, at the stone's own size and center, turned or flipped to fit best.
Likeness falls with the share of stone outside it. The customer's scale rounds to the nearest
kilogram.

It's proved that:

- A sale, with one star, takes the ordered weight and a likeness of 60%. Two stars take 72%, and
  three take 82%.
- A closer or heavier stone never earns fewer stars.

### Saving

Your descents and best stars are kept in the browser. A descent is saved as just its throw and
dressing, so a change to the physics changes saved stones, though not best stars. Saves from before
there was dressing open as bare descents.

Tabs that are open on the same order share its block. One that has slept through a descent shows the
newer block when you next tip or scrap, in place of doing so.

Damage to a save costs just what's damaged. A block with a throw that's out of range, malformed or
over the stock is replaced with a fresh one. Its customer keeps their best stars if those can be
read, and keeps the block if only the stars can't. A save that can't be read at all, such as one
that's cut short, gives a fresh game. A notice at the top says what was lost, until it's dismissed
or the page is reloaded.

It's proved that:

- Saving a result never lowers your best stars, and saving stars or throws changes no other order's.
- A saved block opens with its order's own stone and its saved throws, or the first three if it has
  more.
- A tab can replace a saved block only if it has all of that block's descents.
- If a save can be read whole, that's what opens. Nothing in it is repaired or counted as lost.

### Double presses

If a button scrolls away or is replaced or covered when it's pressed, another press within half a
second and 32 pixels does nothing. Quick presses all count on one that stays put, such as a step,
**Slow**, or **Replay** and its **Pause**.

## What is only tested

The proofs are about the rules, and don't rule out a crash or a hang. Whatever isn't called proved
above is only tested, and so is all of this:

- **The page** hands the rules the right values, shows and draws their answers, and keeps the save
  in the browser's storage.
- **The physics** works as described. No frame shows the stone 10 cm into a step, every descent ends
  within 2 cm of the yard, and every order can earn three stars.
- **The forecast** finds the right landing, and comes true.
- **The blows** are all found, and their speeds and angles are measured rightly. The corner that a
  chip records is the one that met the step, and the step that it names is the one that it hit.
- **A crack** goes as deep as it should, and the struck corner is in the piece that falls. Real
  games never need the plain cut.
- **The figure for a blow on iron** is the one that goes on to make the chip. On bare steps, a throw
  carves what it did before there was dressing.
- **Set up again** puts its own descent's setup on the controls, and names the right steps as going
  without. That setup carves what it would if it were set by hand.
- **The likeness and the weight** are worked out rightly.
- **Saved throws** carve the same chips as they did before.

No test listens to the sound, reads the words and numbers that are painted on the canvas, or sees
the colors of a highlighted row or a notice.

## Known limits

- On a phone, a scroll that starts on a slider moves the slider.
- Dragging the curved spin arrow changes the speed, and not the spin.
- In the replay, the sliders show the current aim, and not the replayed throw.
- In a window about 1,000 pixels wide, the chips' weights need a sideways scroll.
- Forced high-contrast colors hide straw and iron on the steps' buttons.
- An old chip can hide the red part at the landing.
- **Scrap it** scraps a block that another tab finished while the question was open.
- If two tabs save within a few milliseconds, one may undo the other.
- A tab that's still running the page from before there was dressing drops all dressing when it
  saves, so reload it first.

## The code

All of the code is in site/src.

- rules/ has the rules and the physics, with no state or views. descent.stet moves the stone, and
  yard.stet says when a descent ends. The longer proofs are in the files that end in _lemmas.stet.
- workshop.stet has the order in hand and its block. The rest of the game's state is in workshop/,
  which has the next throw in setup.stet, its forecast in preview.stet, the moment that's shown in
  playback.stet, and the browser's storage in save.stet.
- picture/ draws on the canvas.
- The other files are the views, input and sound, and app.stet puts the page together.

A file's tests are beside it, under the same name. A subject that spans several files has its own,
such as scrolling.tests or workshop/other_tabs.tests. The helpers that tests share are in
playing.tests for the page, and in rules/helpers.tests for the rules. Some checks work out an answer
afresh on purpose, as rules/survey.tests, rules/impacts.tests and the spec functions do, so don't
merge them with the code that they check.

The page uses Stet's look, icons, tabs, dialog, shortcuts, list keys, toasts and data table. It
leaves out tooltips, since nearly every control has its words on it. What **Set up again** had to
leave off is a line under the forecast, since a toast would cover the stone on a phone. The notice
of a damaged save is part of the page for the same reason.
