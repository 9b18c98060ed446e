# Mud Remembers

A tray of wet clay in a science museum, drawn in the browser by WebGPU. Comb it, and the grooves
slump out of sight. Dry it, and your strokes come back as the directions of its cracks.

- **Work the clay.** It cracks along the way it was combed, and across the way it was shaken. Thick
  clay dries late and breaks into broad plates, and thin clay into flakes.
- **Dry it,** all at once under the sun, or a spot at a time with the dryer. Once it has set, it
  can't be worked.
- **Look closer,** at the stress that's stored in it, at the strokes it remembers, or at the mosaic
  glazed by family. A slider chooses how many parent plates there are, and the largest are divided
  first. Point at a piece to see its area and its sibling's add up to their parent's.

The page opens on a tour of five designs, until someone touches it. "Show me" brings the tour back.

    stet run                  # serves it at http://127.0.0.1:8080
    stet prove                # proves the claims
    stet test                 # runs the tests, some of which need Chromium

## The rules

**A crack advances only where stored stress can pay for it.**
- Proved: all the stress that drying has built is either still stored or was spent, and no cell's
  is ever negative. A payment goes through just when the stress that's offered covers the cost, and
  one that fails changes nothing. A crack only moves after a payment has gone through, and gets one
  stride for each.
- Only tested: that what's offered is the stress beside the crack, in its own plate, and that a
  crack waits at wet clay and goes on once that has dried. The cost itself was tuned by eye.

**A crack stops when it meets another.**
- Proved, on the millimeter grid that cracks cut along: an arm of a crack ends at any corner that
  another crack has passed through, and never moves again. No two cracks pass through one corner.
- Only tested: that the smooth lines which are drawn don't cross either.

**New cracks start where stress most exceeds the clay's strength.**
- Proved: the search finds a cell with the greatest excess, and finds none just when the clay holds
  everywhere.
- Only tested: that the crack is then started at that cell.
- Cracks start one at a time, with a short pause between them. Clay within about 2 mm of a crack or
  the rim counts as too strong to start one.

**The areas of a plate's children add up exactly to the parent's.**
- Proved: they do, in whole square millimeters, and so do the three areas that are looked up for the
  caption. Every cell is in one unbroken plate, whose area is the number of its cells.
- Only tested: that the plates are just the pieces that the cracks have cut apart, and none is empty.

These are only tested too: cracks run along combing and across shaking, thick clay makes larger
plates, and in untouched clay nine cracks in ten meet within 15 degrees of square. A grain fights
that last turn, so in scribbled trays it was measured at about three in four. Nothing about the
picture is proved. Page tests look in it for the clay, the rim, the comb, grooves, ripples, mounds,
cracks and each lens, and read the captions. It has only been run on Chromium's software GPU.

## The code

It's in site/src. The physics is a sketch of fracture and not an elastic solver: a crack frees a
strip of clay on each side, mostly in the direction across itself, and the curves, the square
meetings and the sizes of the plates all follow from that.

- rules/ is the clay, and runs on the CPU. Start at tray.stet. Most of the claims are in
  stress.stet, network.stet and plates.stet, which use only whole numbers.
- world.stet takes commands from the visitor or from tour.stet, and hand.stet has the tools.
- draw/ has the shaders. Start at scene.stet.
- app.stet, panel.stet and words.stet are the page, and exhibit.stet runs the world for it.

The page uses Stet's look and icons. It leaves out widgets/tabs, since the lenses tint one picture
and have no panels to switch, and widgets/tooltips and widgets/toasts, since the caption under the
tray explains each tool, stays put and works on a touch screen.
