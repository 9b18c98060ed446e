# Mud Remembers

A tray of wet clay in a science museum, drawn in the browser by WebGPU. Comb it, and the grooves
slump out of sight. Dry it, and your strokes come back as the directions of its cracks.

- **Work the clay.** It cracks along the way it was combed, and across the way it was shaken. Thick
  clay dries late and breaks into broad plates, and thin clay into flakes.
- **Dry it,** all at once under the sun, or a spot at a time with the dryer. Once it has set, it
  can't be worked.
- **Look closer,** at the stress that's stored in it, at the strokes it remembers, or at the mosaic
  glazed by family. A slider chooses how many parent plates there are, and the largest are divided
  first. Point at a piece to see its area and its sibling's add up to their parent's.
- **Look back,** once the tray has a crack, to any sixtieth of a second in which clay dried or a
  crack moved. The tray waits meanwhile, and goes on when the slider or "Replay" reaches now, or a
  tool or the sun is chosen. A press on the past changes no clay, even if it's still held at now,
  and a tool that was being held is let go.
- **Follow a piece's ancestors.** In Families, a press on a finished tray or on the past pins a
  spot, and one off the clay removes the pin. The plate that holds it stays lit, and "Its parent"
  goes to the last moment before that plate broke away.
- **Get it back.** A visitor's tray that has a crack is set aside when a button or the returning
  tour replaces it. "Bring mine back" returns it with its sun, lens, parent plates, tool, past and
  pin, paused at the moment that was shown. A tray that the tour poured is only the visitor's once
  their own tool has changed its clay. The dryer counts, and the sun and looking back don't.
- **Up to two trays wait,** one behind the other. The returning tour puts the tray that it sets
  aside in front, and forgets any that was already behind. "Bring mine back" gives the one in front,
  and a tray that it sets aside joins the back, so repeated presses show each in turn. Any other
  button that sets a tray aside keeps only that one.

The page opens on a tour of five designs, until someone touches it. "Watch a demo" starts it again.
**The tour also returns by itself, after two minutes in which nobody has used the exhibit,** on
fresh clay and with its next design. For the last ten seconds the caption asks "Still there?"

- **Use** is a button, a slider, a press on the tray or moving the pointer over it. A press or a key
  anywhere else on the page counts too. A press counts for as long as it's held, and a pointer that
  only rests doesn't.
- **A press also ends** when the page is hidden, or when its mouse is next seen with no button down.
  It then neither works the clay nor keeps the tour away, and using the tool again takes a new one.
- **Watching counts.** The two minutes start afresh whenever clay dries, a crack moves or a replay
  plays. Sun on a finished tray doesn't count, and nor does a paused look back.
- **Time only counts** while the page is shown and no tour is playing.

    stet run                  # serves it at http://127.0.0.1:8080
    stet prove                # proves the claims
    stet test                 # runs the tests, some of which need Chromium

## Limits

- **No crack starts within 2 mm of another, or of the rim,** however much stress is there, and
  cracks don't branch. The Stress lens shows that margin as blue or gray.
- **The tray is for a pointer or a finger.** A keyboard reaches the buttons and the sliders, but
  can't use a tool, pin a spot or ask for a piece's area.
- **A moment is worked out again when it's asked for.** In a sun-dried tray that took 0.3 seconds at
  most, whenever the sun was turned off. The exception was thick, shaken clay that was dried in very
  many short spells, which took half a second after 70 or 140 of them, and a second after 420. After
  ten minutes of the dryer it took up to two seconds.
- **A past stays under 200 MB, and the three trays together under 600,** which is the one on the
  table and the two that can wait. A past took 110 to 135 MB, or 180 if the tray was also shaken all
  through, and the whole page took 510 MB with three that were. These times and sizes were measured
  by hand in Chromium, and not on a phone.
- **The two minutes are counted in the world's ticks,** as drying is. So they stretch on a machine
  that draws fewer than ten frames a second, and stop while its GPU is lost.
- **A reload forgets all the trays,** the one on the table and those that are waiting.

## The rules

The clay is a grid of cells, each a millimeter square, and a tick is a sixtieth of a second. A crack
grows both ways from its start, as two arms. An arm moves a stride at a time, and cuts between the
cells from corner to corner. Clay is overloaded where its stress exceeds its strength.

The proofs are about that grid, and about what the exhibit does with a command once it has one.
**Nothing about the controls, the caption's words or the picture is proved,** so a button, a slider
or a press could send the wrong command, or none. Nor is it proved that the exhibit never crashes or
hangs. The proofs trust the page's runtime not to start or move a crack itself.

**A crack advances only where stored stress can pay for it.**
- Proved: only drying builds stress. All of it is either still stored or was spent, and no cell's is
  ever negative. A payment goes through just when the stress that's offered covers the price. It
  then spends all that was offered, and one that fails changes nothing.
- Proved: a crack moves at most one stride for each payment at its own tip. A tip in wet clay can't
  pay. The clay that pays is all in one plate, which touches the tip, and is less than 2 mm ahead of
  the tip or behind it. It may lie beyond another crack in that plate.
- Only tested: how much stress drying builds and how much a tip is offered, and so that cracks move
  at all. That a crack halts at wet clay or for want of stress, and goes on after more drying.
- Only tested: that a stride is a millimeter, or under three if it ends an arm. That the clay which
  pays is near the crack on each side, and is in the plate ahead where two touch the tip.
- The price was tuned by eye, and tests hold it. In open clay a crack needs about a quarter of the
  stress that would start one.

**A crack stops when it meets another.**
- Proved: an arm of a crack ends at any corner that another crack has passed through, and never
  moves again. No two cracks pass through one corner.
- Only tested: that the cracks' smooth lines keep to those corners and don't cross, and that an arm
  which has ended reaches the line that it met, or rests on a third crack within 1.5 mm of it. Only
  the tests' random crowds of cracks are allowed up to 2.5 mm, where the third cut the arm's last
  stride short. What's sent to be drawn is within 0.05 mm of those lines.

**New cracks start where stress most exceeds the clay's strength.**
- Proved: every crack starts at the top left corner of an overloaded cell, and no cell has a greater
  excess just then. The tray checks at least every 62 ticks, which is about a second, and starts one
  if any cell is overloaded.
- Proved: the cells within 2 mm of the rim or of a crack are some ten thousand times as strong as
  the rest. That 2 mm is measured across and down, so it's a square around each corner of a crack.
  Among the rest, no cell is more than a fifth stronger than another.
- Only tested: that drying never builds enough stress to break those strong cells. That a crack
  doesn't start on another, or on the rim, is checked at run time.
- Proved: when no cell is overloaded and every tip is waiting for more stress, no crack starts or
  moves without more drying. That nothing cracks once the caption says "finished" is only tested.
- Cracks start one at a time. Starting is free, but one isn't counted until it has paid for a
  stride, and until then no lens shows a spark, a pit or a gap for it. It may still stop another
  crack, and it has its gray margin in the Stress lens.
- Proved: each piece of line that's made for drawing ends past its crack's start. Only tested: that
  the cracks which are sent to be drawn are then just those that have cut clay.

**The areas of a plate's children add up exactly to the parent's.**
- Proved: they do, in whole square millimeters. Every cell is in one unbroken plate, whose area is
  the number of its cells. The three areas that are looked up for a piece are its own, its parent's
  and the rest of that parent. That it's the piece being pointed at is only tested.
- Proved: two cells are in the same plate just when uncut clay joins them, and no plate is empty.
  Each move of an arm cuts the one side that it runs along.

**In the Stress lens, clay where no crack can start is never bright.**
- Only tested: that it's blue when slack and a mid-gray at most, and blends into the 1.5 mm or so of
  clay beside it. That even a thread of open clay shows its own color, so that a crack starts in
  that color or a cell from it. That a finished tray's caption doesn't say "about to break".
- A running crack's glow is drawn over the lens, and does light the clay beside it.

**What a visitor sees on looking back is what the tray really was at that moment.**
- Proved: the tray that's shown is identical to the real one at that moment, and the counts of
  cracks and plates are taken from it. A moment never changes once it has passed, and any earlier
  one of a cracked tray is shown if it's asked for. A replay goes on by one moment a tick.
- Proved: the moment that's looked up for "Its parent" is the last before the plate existed. Only
  tested: that the button goes there, and lights the parent. If that parent was itself made in the
  same tick, an older ancestor is lit instead.
- Only tested: which ticks count as moments, that the first is just before any drying, that each
  lens draws the same picture as it did, and all else about the pin. A tick of sun counts while any
  clay is damp, and one of the dryer while any under it is.
- Proved: a past has at most 40 snapshots of its tray. That doesn't limit its memory, since it also
  lists all that was done to the clay. Only tested: that it doesn't grow while the tray stands idle,
  and that in the sun no moment is over two seconds of drying from a snapshot. If the sun is turned
  off and on, that's four seconds in the trays that are tested, not counting the time that they
  stood at rest, which is passed over quickly.

**Looking back never changes a tray.** It goes on to the same cracks as if no one had looked.
- Proved: the slider, "Replay", "Pause" and "Its parent" leave the tray, its past and its sun as
  they were. While an earlier moment is shown, so do a press, a change of lens, and waiting, until
  the tour returns. Choosing a tool or the sun returns to now.
- Only tested: that the tray then finishes crack for crack as one that was left alone, even if a
  press on the past is still held.

**A tray that's brought back goes on exactly as if it had never been away.**
- Proved: when a button or the returning tour replaces a visitor's cracked tray, it's set aside. At
  most two wait, in the order that's given above, and each is unchanged while it does.
- Proved: the tour's return never loses a visitor's cracked tray that's on the table, nor the one
  that "Bring mine back" would have given just before.
- **Visitors aren't told apart.** So a mosaic that's waiting is lost when "Fresh clay" or "Watch a
  demo" sets aside anyone's cracked tray, or when the returning tour has put two in front of it.
- Proved: it comes back identical, with its sun, lens, parent plates, past and pin, at the moment
  that was shown. It isn't replaying, and any tour ends.
- Proved: the tour's tray becomes the visitor's just when their tool counts as changing its clay.
  Which touches count is only tested.
- Only tested: telling whether a tray has a crack, that the tool and its grooves come back too, and
  that the tray then finishes crack for crack as one that was left alone.

**The tour never starts by itself within two minutes of anyone using the exhibit.**
- Proved: it stays away for two minutes, counted in ticks, after a button other than "Watch a demo",
  a slider, or a press or a move on the tray. It neither warns nor returns while the tray is being
  pressed, a replay plays or the tour is already playing.
- Proved: the wait also starts afresh whenever the tray's past gains a moment. Otherwise it runs
  down while nobody uses the exhibit. The tour returns just when it's over, and the warning is on
  for its last ten seconds.
- Only tested: that a key, or a press that's held off the tray, counts as use. That drying and
  moving cracks are what add moments, that no time counts while the page is hidden, and that the
  wait is no more than a second over two minutes. That the tour returns on fresh clay with its next
  design, and that waiting doesn't change how a tray cracks.

**Once a press has ended, it changes no clay and doesn't keep the tour away.**
- Proved: once the exhibit is told that the pointer has left, the visitor's tool isn't down, and
  moving the pointer without a press changes no clay. A tool that isn't down does nothing in a tick,
  but for a last shake that was dragged before the press ended.
- Only tested: that the page notices the end of a press, and that the tour then returns on time.

## Only tested

Cracks run along combing and across shaking, thick clay makes larger plates, and two pieces share a
glaze just when they're of one family. No two families' glazes look alike to normal color vision.
The panel's counts match the clay, and the caption warns when the clay under a tool has hardened.

The smooth lines are inspected in each kind of tray below, under the sun and under the dryer, and in
the tour's designs, random visitors' trays and crowds of cracks that are steered at random. In all
but the crowds, nine in ten of the cracks that run into another's side end within 30 degrees of
square, though other trays of thin, shaken clay have fallen to 85%. The table also counts tips that
join end to end, as many do along a grain. A test holds its figures in four trays of each kind,
measured over an arm's last two strides.

| Clay | Meetings within 15 degrees of square |
|-|-|
| Untouched, or thin all over | 95% or more |
| Thick all over | 90% or more |
| Scribbled with 16 strokes, heaps and hollows | 85% or more |
| Combed all over, or shaken hard | 65% or more |
| Thin all over, and shaken hard | 50% or more |

Page tests look in the picture for the clay, the rim, the comb, grooves, ripples, mounds, cracks,
the pin and each lens. They press the buttons and read the captions. They drag the sliders by mouse
and by finger, and find that the thumb stays under the pointer and the value is the one where it's
let go. They find that the controls and captions fit on screens of 320 by 568, 390 by 700 and 1280
by 720. The page has only been run on Chromium's software GPU.

## The code

It's in site/src. The physics is a sketch of fracture and not an elastic solver: a crack frees a
strip of clay on each side, mostly in the direction across itself, and the curves and the sizes of
the plates follow from that. So do most square meetings, but a crack that's closing on another's
side also turns straight for it over its last 2.5 mm, whatever the grain.

- rules/ is the clay, and runs on the CPU. Start at tray.stet. The claims in stress.stet,
  network.stet and plates.stet are about one part each, and those in slab.stet, parting.stet and
  tray.stet join them. inspection.tests has what's expected of any mosaic.
- rules/history.stet holds a tray with its past. Every tick, and every touch of a tool, goes through
  it and into a journal, from which any moment can be done again.
- world.stet takes commands from the visitor or from tour.stet, and counts the time until the tour
  returns. hand.stet has the tools.
- draw/ has the shaders. Start at scene.stet.
- app.stet, panel.stet, slider.stet and words.stet are the page, and exhibit.stet runs the world for
  it.

The page uses Stet's look and icons. It leaves out widgets/tabs, since the lenses tint one picture
and have no panels to switch, and widgets/tooltips and widgets/toasts, since the caption under the
tray explains each tool, stays put and works on a touch screen. The sliders are the browser's own,
since widgets/range_slider has two thumbs. It leaves out extra/undo, which keeps a whole value for
each step, where a tray has thousands of moments of some megabytes each.
