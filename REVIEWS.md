# Reviews

## 2027-01-08, of commit 7b627cb

Two bugs, both in the page's controls. None was found in the clay, the cracks or the plates.

**Tried.** 1,780 random visitors who worked and dried a tray with every tool: each mosaic finished,
and passed the project's own inspection. On the page: 50 looks back in a shuffled order, mixed with
replays, swapped trays and the tour's return, after which the tray ended with the same figures as
one left alone. Both sliders by mouse and finger, and "Look back" by keyboard. Fingers held on
controls that change under them, a key with nothing focused, a GPU lost twice in a replay, 18 sizes
of screen, a tray squeezed to no size, and seven designs of the tour, over which memory stayed at
63 MB. All of the page was on Chromium's software GPU, and no real phone was tried.

### Bugs

**1. While a slider is dragged its thumb is one move behind, and a move back is ignored.** Seen with
a mouse and with a finger on the built site in Chromium. It also shows in a test's tab, with
`point_at` and `pointer_down`.

- Input: give fresh clay 17 seconds of sun, and turn the sun off. Press the thumb of "Look back" at
  its right end, and move to the middle in one move. Wait, move back to the right end, and let go.
  - Right: the thumb follows the pointer, and the tray ends at now. README.md says that it "goes on
    when the slider or "Replay" reaches now".
  - Seen: with the pointer in the middle, the caption says "Looking back, at 8.6 of 17.1 seconds",
    but the thumb stays at the right end. Moving back there does nothing. On letting go the thumb
    jumps to the middle, and the tray is left paused at 8.6 seconds.
- Input: in Families, drag "Parent plates" slowly from 18 to 19, 20, 21 and back to 20, and let go.
  - Right: 20, where it was let go. On the way, the thumb and the number beside it agree.
  - Seen: 21. On the way the thumb was at 18, 19 and 20 while the number read 19, 20 and 21. So
    someone who overshoots by one, and steps back, doesn't get the number that they chose.

**2. A finger that's held on a button or the caption stops counting as use once it slides.** This is
slight, since few people hold a finger there for two minutes.

- Input: press "Fresh clay". Put a finger on "Sun" or on the caption, slide it 20 pixels down, and
  keep it there.
- Right: no warning and no tour, as with a finger that doesn't slide. README.md says that a press
  anywhere on the page is use, and "counts for as long as it's held".
- Seen: the caption asks "Still there?" after 115 seconds, and the tour is playing at 122, with the
  finger still down.

### For the owner to decide

Each of these was seen, and is allowed by README.md or a ticket.

- **The returning tour can destroy a finished mosaic, with no press and no word of it.** Finish one
  (389 cracks), press "Fresh clay", hold the dryer for two seconds (3 cracks), and leave. After the
  tour returns, "Bring mine back" gives the 3 cracks, and the mosaic is gone. There's one place for
  a tray that's set aside, and any visitor's cracked tray takes it.
- **A tray that a visitor only dried isn't kept, if the tour poured it.** Press "Sun" three seconds
  into the tour, which stops it, and watch the mosaic finish. Two minutes later it's gone, and
  "Bring mine back" is disabled.
- **"Bring mine back" pours away wet work.** A tray that has been worked but has no crack yet is
  lost at one press, and the button is then disabled.
- **"Its parent" can skip a generation,** so the next plate isn't the parent whose area the caption
  just gave. In 20 sun-dried trays of each kind, that happened somewhere on the way up from 5% of
  the pieces in untouched clay, and 10 to 12% in combed, scribbled or shaken clay. In some trays
  that were worked with every tool, the dryer among them, it happened for over 80% of the pieces.
- **The tour keeps the last visitor's "Parent plates".** If they left it at 2, the returning tour's
  mosaic has two colors.
- **A phone on its side doesn't fit.** At 844 by 390, six controls have to be scrolled to. At 568 by
  320, the last line of the Stress lens's caption is also off the screen.
- **A slow machine waits longer.** At five frames a second, the tour took between 200 and 245
  seconds to return.

## 2027-01-08, a second review, of commit 9235a17

Three more bugs, of which two are slight. The code hasn't changed since the review above, so its two
bugs are still open.

**Tried,** where that review didn't look. The mouse: dragged off the tray and back, let go outside
the window or in another tab, two buttons at once, and with text selected. A finger's long press, a
second finger on a button, and a phone turned in mid-stroke. A focused slider in a replay, a key
after the focused button is disabled, forced colors, and the tour's captions on 11 sizes of screen.
Over 300 dried trays, among them thick and thin clay shaken in three directions, for where cracks
end and how large the families are. Pointing at some 340 pieces that were found in a picture of one
mosaic, upright and turned: no two gave the same caption. The time to look back and to replay, in
thin clay and after ten minutes of the dryer. The page was the built site in headless Chromium, on
its software GPU, with input sent through DevTools. No real mouse, phone or GPU was tried.

### Bugs

**1. If the mouse's button is let go in another tab, the tool stays on and the tour doesn't
return.**

- Input: press "Fresh clay" and "Dryer", and hold the mouse down on the clay. Change to another tab,
  let go there, and come back. Move the pointer across the tray for ten seconds with no button down.
- Right: the dryer is off, and the tour returns two minutes after the last move. README.md says that
  a press "counts for as long as it's held, and a pointer that only rests doesn't". Each of those
  moves reached the page with `buttons` at 0.
- Seen: the dryer went on blowing and followed the pointer, and the tray went from 1 crack to 24.
  With Comb, the moves combed a stroke right across the clay. Neither can be undone. Moving off the
  tray stopped the tool, but five minutes later there was still no warning and no tour. It came two
  minutes after the next click. A press that began on the title kept the tour away too.

**2. In thin clay that finished cracking with the sun off, looking back takes up to 0.9 seconds.**
This is slight.

- Input: thin the whole tray, by holding Thin for a second at each place in the sweep below. Give it
  32 seconds of sun, turn the sun off, and wait for "The mosaic is finished". Set "Look back" to its
  left end, and then to a tenth of a second short of now.
- Right: the ticket on looking back says "In a sun-dried tray, any moment appears within half a
  second", and README.md gives a quarter of a second at most.
- Seen: 0.58 to 0.86 seconds in seven tries, not counting the drawing. With the same work and the
  sun left on, the slowest of 47 moments took 0.22.

**3. A crack that hasn't paid for a stride is drawn.** This is slight.

- Input: `World(12)`, or the page with that tray. Hold Thicken for 60 ticks at each place in the
  sweep below. Choose Shake, and press at (144, 88) and (144, 148) by turns, 12 times in one drag,
  for 6 ticks each. Turn on the sun, and it finishes with 447 cracks and 82 plates. In the Clay
  lens, look at (104, 36) at moments 3,616 and 3,617, and at now.
- Right: nothing shows there. README.md says "Starting is free, but one isn't seen or counted until
  it has paid for a stride", and this one never pays.
- Seen: a bright spark at 3,617, while "Cracks" stays at 380, and a pit in the finished mosaic. Each
  of 40 trays that were worked this way had 7 to 25 such cracks, and 36 of 40 had some when only a
  ridge was thickened.

The sweep is one drag through 8 rows of 13 places, at (24 × column, 25 × row) in millimeters, from
(0, 0) and a row at a time.

### For the owner to decide

- **A crack can stop for good in open clay, at one that never paid for a stride.** In bug 3's tray
  that's at (139, 56), where it seems to have met nothing. It happened in 2 of those 40 trays.
- **"Cracks" counts many that hardly show.** In that tray 176 of the 447 are loose scratches of 3 mm
  or less. In the Stress lens there are gray patches, "too near an edge", with no edge to be seen.
- **Some of the "Parent plates" are crumbs.** Of 18 families, at least one was 10 mm² or less in 11
  of 20 scribbled, sun-dried trays, 16 of 20 combed and 18 of 20 shaken. With the slider at 2, the
  second family was 50 mm² or less in 13 of 160 trays, so that nearly all the mosaic has one color.
- **Thin clay that's shaken hard on a slant makes long ribbons.** Ten such trays had 368 to 414
  plates, against 358 to 403 unthinned, and their largest plates were mostly larger. Thin's caption
  promises "small flakes", and thin clay that isn't shaken gives about 1,080.
- **While a finger is on the tray, another can't press a button.** A tap on "Sun" did nothing. Two
  visitors at one touch screen would meet this.
- **Turning a phone with a finger on the clay combs a stroke that nobody made.** It ran from under
  the finger to the rim, some 120 mm.
