# Mud Remembers

This web page is a science museum exhibit, which shows that wet clay remembers how it was moved. A
visitor combs a tray of clay, and the grooves slump out of sight. When the clay dries, their strokes
come back as the directions of its cracks.

## Run it

You need Stet, node 22.15 or later, and a browser that has WebGPU. Run this in the project's folder,
and then open http://127.0.0.1:8080.

    stet run

## Make a first mosaic

The page opens on a tour of five designs, which plays until someone touches it.

1. Press "Fresh clay". You now have a wet tray and the comb.
2. Drag across the clay from left to right, in three or four rows.
3. Press "Sun". After about ten seconds, cracks begin to run along your strokes.
4. Wait about a minute, until the caption says "The mosaic is finished."
5. Press "Families". Each color is now one of 18 plates that were once whole.

## The controls

- Clay cracks along the way that you **Comb** it, and across the way that you **Shake** it.
- **Thicken** makes it dry late and break into broad plates, and **Thin** into flakes.
- The **Sun** dries the whole tray, and the **Dryer** one spot. Clay that has set can't be worked,
  and the caption says so.
- The **Clay**, **Stress** and **Memory** lenses show the clay, its stored stress, and the strokes
  it remembers.
- **Families** glazes the mosaic by family, and **Parent plates** chooses how many there are,
  dividing the largest first. Point at a piece to see its area and its sibling's add up to their
  parent's.
- **Look back** and **Replay** show the past of a tray that has a crack.
- **Fresh clay** pours a new tray, **Watch a demo** starts the tour, and **Bring mine back** returns
  a tray that was set aside.

**Looking back.** A tick is a sixtieth of a second, and a moment is a tick in which clay dried or a
crack moved. A tick of sun counts while any clay is damp, and one of the dryer while any under it
is. The tray waits while its past is shown, and goes on when the slider or "Replay" reaches now, or
a tool or the sun is chosen. A tool that was being held is let go, and a press on the past changes
no clay, even if it's still held at now.

**The pin.** In Families, a press on a finished tray or on the past pins a spot, and one off the
clay removes the pin. The plate that holds it stays lit. "Its parent" goes to the last moment before
that plate broke away, and lights its parent, or an older ancestor if the parent was itself made in
the same tick.

**Setting a tray aside.** A visitor's tray that has a crack is set aside when a button or the
returning tour replaces it. It comes back with all its settings, its past and its pin, paused at the
moment that was shown. A tray that the tour poured is only the visitor's once their own tool has
changed its clay. The dryer counts, and the sun and looking back don't.

Up to two trays wait, and "Bring mine back" gives the one in front. A tray that it sets aside joins
the back, so repeated presses show each in turn. The returning tour puts the tray that it sets aside
in front, and forgets any that was already behind. Any other button that sets a tray aside keeps
only that one.

**The tour's return.** After two minutes in which nobody has used the exhibit, the tour returns on
fresh clay with its next design. For the last ten seconds the caption asks "Still there?"

- Use is a button, a slider, moving the pointer over the tray, or a press or a key anywhere on the
  page. A press counts while it's held, but see the limits. A resting pointer doesn't count.
- Watching counts too, so the two minutes start afresh whenever the tray gains a moment or a replay
  plays. Sun on a finished tray doesn't count, and nor does a paused look back.
- Time only counts while the page is shown and no tour is playing.
- A press ends on release, when the page is hidden, or when its mouse is next seen with no button
  down. Using the tool again takes a new press.

## Limits

**The clay**
- No crack starts within 2 mm of another, or of the rim, however much stress is there. That's
  measured across and down, so it's a square around each corner of a crack. Cracks don't branch.
- A family may be a mere crumb.
- Thin clay that's shaken hard makes ribbons, and not flakes.
- In thick, shaken clay, "Cracks" counts many scratches that hardly show.

**Fingers, keys and screens**
- A keyboard reaches the buttons and the sliders, but can't use a tool, pin a spot or ask for a
  piece's area.
- A finger that slides on a button or the caption stops counting as use.
- While a finger is on the tray, another can't press a button.
- Turning a phone with a finger on the clay combs a stroke, and a phone on its side has to scroll.

**Visitors' trays**
- Visitors aren't told apart, so anyone's cracked tray can displace a mosaic that's waiting. The
  tour also keeps the last visitor's "Parent plates".
- "Bring mine back" pours away work that has no crack yet.
- A reload forgets all the trays.

**Time and memory,** as measured by hand in Chromium, and not on a phone
- A moment is worked out again when it's asked for. In sun-dried trays that took 0.3 seconds at
  most, except in thick, shaken clay that had very many short spells of sun: half a second after 70
  or 140, and a second after 420. After ten minutes of the dryer it took up to two seconds.
- A past stays under 200 MB, and the three trays together under 600. A past took 110 to 135 MB, or
  180 if shaken all through, and the page took 510 MB with three of those.
- The two minutes are counted in ticks, as drying is. So they stretch on a machine that draws fewer
  than ten frames a second, and stop while its GPU is lost.

## What is proved, and what is only tested

`stet prove` proves the claims, and `stet test` runs the tests, some of which need Chromium.

The clay is a grid of cells, each a millimeter square. A crack grows both ways from its start, as
two arms. An arm moves a stride at a time, and cuts between the cells from corner to corner. Clay is
overloaded where its stress exceeds its strength.

The proofs are about that grid, and about what the exhibit does with a command once it has one.
**Nothing about the controls, the caption's words or the picture is proved,** so a control could
send the wrong command, or none. Nor is it proved that the exhibit never crashes or hangs. The
proofs trust the page's runtime not to start or move a crack itself.

**A crack advances only where stored stress can pay for it.**
- Proved: only drying builds stress. All of it is still stored or was spent, and no cell's is ever
  negative. A payment goes through just when the stress offered covers the price, and then spends it
  all. One that fails changes nothing.
- Proved: a crack moves at most one stride for each payment at its own tip. A tip in wet clay can't
  pay. The clay that pays is all in one plate, which touches the tip, and is less than 2 mm ahead of
  the tip or behind it. It may lie beyond another crack in that plate.
- Only tested: how much stress drying builds and a tip is offered, and so that cracks move at all.
  That a crack halts at wet clay or for want of stress, and goes on after more drying. That a stride
  is a millimeter, or under three if it ends an arm. That the clay which pays is near the crack on
  each side, and is in the plate ahead where two touch the tip. That in open clay a crack needs
  about a quarter of the stress that would start one, a price that was tuned by eye.

**A crack stops when it meets another.**
- Proved: an arm ends at any corner that another crack has passed through, and never moves again. No
  two cracks pass through one corner.
- Only tested: that the cracks' smooth lines keep to those corners and don't cross, and are sent to
  be drawn within 0.05 mm. That an arm which has ended reaches the line that it met, or rests on a
  third crack within 1.5 mm of it. The tests' random crowds of cracks are allowed 2.5 mm, where the
  third cut the last stride short.

**New cracks start where stress most exceeds the clay's strength.**
- Proved: every crack starts at the top left corner of an overloaded cell, and no cell has a greater
  excess just then. The tray checks at least every 62 ticks, and starts one if any cell is
  overloaded.
- Proved: the cells in the 2 mm margins are some ten thousand times as strong as the rest, among
  which none is more than a fifth stronger than another. Only tested: that drying never breaks the
  strong cells. That a crack doesn't start on another, or on the rim, is checked at run time.
- Proved: when no cell is overloaded and every tip is waiting for more stress, no crack starts or
  moves without more drying. Only tested: that nothing cracks once the caption says "finished".
- Cracks start one at a time, for free, and aren't counted or drawn until they've paid for a stride.
  Even before that, one has its margin and may stop another. Proved: each piece of line made for
  drawing ends past its crack's start. Only tested: that just the cracks which have cut clay are
  drawn.

**The areas of a plate's children add up exactly to the parent's.**
- Proved: they do, in whole square millimeters. Every cell is in one unbroken plate, whose area is
  the number of its cells. Two cells are in the same plate just when uncut clay joins them, and no
  plate is empty. Each move of an arm cuts the one side that it runs along.
- Proved: the areas looked up for a piece are its own, its parent's and the rest of that parent.
  Only tested: that it's the piece being pointed at.

**In the Stress lens, the margins where no crack can start are never bright.**
- Only tested: that they're blue when slack and a mid-gray at most, and blend into the 1.5 mm or so
  of clay beside them. That even a thread of open clay shows its own color, so that a crack starts
  in that color or a cell from it. That a finished tray's caption doesn't say "about to break".
- A running crack's glow is drawn over the lens, and does light its margin.

**What a visitor sees on looking back is what the tray really was at that moment.**
- Proved: that very tray is shown, and its cracks and plates are counted. A moment never changes
  once it has passed, and any earlier one of a cracked tray can be had. A replay goes on by one
  moment a tick. The right moment is looked up for "Its parent".
- Only tested: which ticks count as moments, that the first is just before any drying, that each
  lens draws the same picture as it did, that "Its parent" goes to its moment, and all else about
  the pin.
- Proved: a past has at most 40 snapshots of its tray. That doesn't limit its memory, since it also
  lists all that was done. Only tested: that it doesn't grow while the tray stands idle, and that in
  the sun no moment is over two seconds of drying from a snapshot. With the sun off and on it's
  four, not counting time at rest, which is passed over quickly.

**Looking back never changes a tray.**
- Proved: the slider, "Replay", "Pause" and "Its parent" leave the tray, its past and its sun as
  they were. While an earlier moment is shown, so do a press, a change of lens, and waiting, until
  the tour returns. Choosing a tool or the sun returns to now.
- Only tested: that the tray then finishes as if left alone, even if a press on the past is still
  held.

**A tray that's brought back goes on exactly as if it had never been away.**
- Proved: trays are set aside and wait as "The controls" says, and each is unchanged meanwhile. The
  tour's return never loses a visitor's cracked tray that's on the table, nor the one in front.
- Proved: a tray comes back identical and paused, with its sun, lens, parent plates, past and pin,
  and any tour ends. The tour's tray becomes the visitor's just when their tool counts as changing
  its clay.
- Only tested: that its tool and grooves come back, which touches count, telling whether a tray has
  a crack, and that the tray then finishes as if left alone.

**The tour never starts by itself within two minutes of anyone using the exhibit.**
- Proved: it stays away that long after a button other than "Watch a demo", a slider, or a press or
  a move on the tray. It neither warns nor returns during a press on the tray, a replay or the tour.
  Each new moment restarts the wait, which otherwise runs down, and the warning and the tour come
  just when they're due.
- Only tested: keys, presses off the tray, the hidden page, and the clay and design that the tour
  returns with. That the wait is at most a second too long, and doesn't change how a tray cracks.

**Once a press has ended, it changes no clay and doesn't keep the tour away.**
- Proved: once the exhibit is told that the pointer has left, the visitor's tool isn't down, and
  moving the pointer without a press changes no clay. A tool that isn't down does nothing in a tick,
  but for a last shake that was dragged before the press ended.
- Only tested: that the page notices the end of a press, and that the tour then returns on time.

**These are only tested too:** what each tool does to the cracks, and that the panel's counts match
the clay. Two pieces share a glaze just when they're of one family, and no two families' glazes look
alike to normal color vision.

The smooth lines are inspected in each kind of tray below, under the sun and under the dryer, and in
the tour's designs, random visitors' trays and the random crowds. In all but the crowds, nine in ten
of the cracks that run into another's side end within 30 degrees of square, though other trays of
thin, shaken clay have fallen to 85%. The table also counts tips that join end to end, as many do
along a grain. Its figures are for an arm's last two strides, in four trays of each kind.

| Clay | Meetings within 15 degrees of square |
|-|-|
| Untouched, or thin all over | 95% or more |
| Thick all over | 90% or more |
| Scribbled with 16 strokes, heaps and hollows | 85% or more |
| Combed all over, or shaken hard | 65% or more |
| Thin all over, and shaken hard | 50% or more |

Page tests press the buttons, read the captions, and look in the picture for the tray, each tool's
marks, the cracks, the pin and each lens. A slider's thumb has to stay under a mouse or a finger,
and keep the value where it's let go. The controls and captions have to fit on screens of 320 by
568, 390 by 700 and 1280 by 720. The page has only been run on Chromium's software GPU.

## The code

It's in site/src. The physics is a sketch of fracture and not an elastic solver: a crack frees a
strip of clay on each side, mostly in the direction across itself, and the curves and the sizes of
the plates follow from that. So do most square meetings, but a crack that's closing on another's
side also turns straight for it over its last 2.5 mm, whatever the grain.

- rules/ is the clay, and runs on the CPU. Start at tray.stet. history.stet journals every tick and
  touch, so that any moment can be done again.
- experiment.stet is one tray with its past, sun, lens, tool (hand.stet) and pin (pinning.stet).
- world.stet takes commands from the visitor or from tour.stet. waiting.stet orders those that are
  set aside, and idle.stet times the tour's return.
- app.stet, panel.stet, slider.stet and words.stet are the page. presses.stet follows its pointers,
  and exhibit.stet runs the world for it.
- draw/ has the shaders. Start at scene.stet.

Each subject has one .tests file, such as waiting.tests or lenses.tests, with its tests of the world
and then of the page. Their shared helpers are in visits.tests, tabs.tests and rules/samples.tests,
and rules/inspection.tests has what's expected of any mosaic.

The page uses Stet's look and icons. It leaves out widgets/tabs, since the lenses have no panels to
switch, and widgets/tooltips and widgets/toasts, since the caption stays put and works by touch.
widgets/range_slider has two thumbs, and extra/undo would keep a whole tray for each of thousands of
moments.
