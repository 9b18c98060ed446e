# Reviews

## 2027-01-08, of commit 7b627cb

Two bugs, both in the page's controls. None was found in the clay, the cracks or the plates.

**Tried.** 1,780 random visitors who worked and dried a tray with every tool: each mosaic finished,
and passed the project's own inspection. On the page: 50 looks back in a shuffled order, mixed with
replays, swapped trays and the tour's return, after which the tray ended with the same figures as
one left alone. Both sliders by mouse and finger, and "Look back" by keyboard. Fingers held on
controls that change under them, a key with nothing focused, a GPU lost twice in a replay, 18 sizes
of screen, a tray squeezed to no size, and seven designs of the tour, over which memory stayed at
63 MB. All of the page was on Chromium's software GPU, and no real phone was tried.

### Bugs

**1. While a slider is dragged its thumb is one move behind, and a move back is ignored.** Seen with
a mouse and with a finger on the built site in Chromium. It also shows in a test's tab, with
`point_at` and `pointer_down`.

- Input: give fresh clay 17 seconds of sun, and turn the sun off. Press the thumb of "Look back" at
  its right end, and move to the middle in one move. Wait, move back to the right end, and let go.
  - Right: the thumb follows the pointer, and the tray ends at now. README.md says that it "goes on
    when the slider or "Replay" reaches now".
  - Seen: with the pointer in the middle, the caption says "Looking back, at 8.6 of 17.1 seconds",
    but the thumb stays at the right end. Moving back there does nothing. On letting go the thumb
    jumps to the middle, and the tray is left paused at 8.6 seconds.
- Input: in Families, drag "Parent plates" slowly from 18 to 19, 20, 21 and back to 20, and let go.
  - Right: 20, where it was let go. On the way, the thumb and the number beside it agree.
  - Seen: 21. On the way the thumb was at 18, 19 and 20 while the number read 19, 20 and 21. So
    someone who overshoots by one, and steps back, doesn't get the number that they chose.

**2. A finger that's held on a button or the caption stops counting as use once it slides.** This is
slight, since few people hold a finger there for two minutes.

- Input: press "Fresh clay". Put a finger on "Sun" or on the caption, slide it 20 pixels down, and
  keep it there.
- Right: no warning and no tour, as with a finger that doesn't slide. README.md says that a press
  anywhere on the page is use, and "counts for as long as it's held".
- Seen: the caption asks "Still there?" after 115 seconds, and the tour is playing at 122, with the
  finger still down.

### For the owner to decide

Each of these was seen, and is allowed by README.md or a ticket.

- **The returning tour can destroy a finished mosaic, with no press and no word of it.** Finish one
  (389 cracks), press "Fresh clay", hold the dryer for two seconds (3 cracks), and leave. After the
  tour returns, "Bring mine back" gives the 3 cracks, and the mosaic is gone. There's one place for
  a tray that's set aside, and any visitor's cracked tray takes it.
- **A tray that a visitor only dried isn't kept, if the tour poured it.** Press "Sun" three seconds
  into the tour, which stops it, and watch the mosaic finish. Two minutes later it's gone, and
  "Bring mine back" is disabled.
- **"Bring mine back" pours away wet work.** A tray that has been worked but has no crack yet is
  lost at one press, and the button is then disabled.
- **"Its parent" can skip a generation,** so the next plate isn't the parent whose area the caption
  just gave. In 20 sun-dried trays of each kind, that happened somewhere on the way up from 5% of
  the pieces in untouched clay, and 10 to 12% in combed, scribbled or shaken clay. In some trays
  that were worked with every tool, the dryer among them, it happened for over 80% of the pieces.
- **The tour keeps the last visitor's "Parent plates".** If they left it at 2, the returning tour's
  mosaic has two colors.
- **A phone on its side doesn't fit.** At 844 by 390, six controls have to be scrolled to. At 568 by
  320, the last line of the Stress lens's caption is also off the screen.
- **A slow machine waits longer.** At five frames a second, the tour took between 200 and 245
  seconds to return.
