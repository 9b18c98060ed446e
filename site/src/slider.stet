// The browser's own slider, helped along where its thumb wouldn't stay under the pointer.
import browser

// Stet's look draws the thumb this many pixels wide.
const thumb_width = 16.0

// `at` has to take the value of each `on.slide` at once, or the page puts the thumb back.
pub view Slider(least: Int, most: Int, at: Int, on.slide: Int, ...input) {
  var field: HTMLInputElement? = none

  // The page holds back a new value while the thumb is held, but not a new range. So a thumb that's
  // held at the right end would slip back as the range grew.
  task keep_at_end {
    restart on most

    await next_draw()
    if at == most and @field is some(slider) { slider.value_as_number = most }
  }

  // A browser ignores the first 15 pixels or so that a finger moves, which can be several steps.
  fn follow_finger(slider: HTMLInputElement, x: F64) {
    track = slider.get_bounding_client_rect()
    fraction = (x - track.left - thumb_width / 2.0) / (track.width - thumb_width)
    value = (F64(least) + fraction * F64(most - least)).round().to_int_clamped(least, most)
    slider.value_as_number = value
    on.slide(value)
  }

  <input
    type="range"
    min={least}
    max={most}
    value={at}
    on.mount={@field = element}
    on.input={on.slide(value)}
    on.pointermove={
      if event.touch and @field is some(slider) and not slider.disabled {
        follow_finger(slider, event.client_x)
      }
    }
    ...
  />
}
