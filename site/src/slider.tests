// Both sliders, by mouse, by finger and by keyboard.
import random
import test_tabs { BrowserTab, wait }
import ./families { most_families }
import ./tabs {
  Pointer, caption, expect_parent_plates, figures, is_at_now, number, open_exhibit, tap_at,
}

with test_tabs

// Where the middle of a slider's thumb is, at this fraction of the way along. It's 16 pixels wide.
fn thumb_at(tab: BrowserTab, slider: Str, fraction: F64) -> (F64, F64) {
  box = tab.bounding_box(slider)
  (8.0 + (box.width - 16.0) * fraction, box.height / 2.0)
}

fn Pointer.press_thumb(self, tab: BrowserTab, slider: Str, fraction: F64) {
  (x, y) = thumb_at(tab, slider, fraction)
  @press(tab, slider, x, y)
}

fn Pointer.drag_thumb(self, tab: BrowserTab, slider: Str, fraction: F64) {
  (x, y) = thumb_at(tab, slider, fraction)
  @move(tab, slider, x, y)
}

fn way_along_parent_plates(count: Int) -> F64 { F64(count - 2) / F64(most_families - 2) }

// A slider's thumb is within a pixel of this fraction of the way along.
fn expect_thumb_at(tab: BrowserTab, slider: Str, fraction: F64) {
  (least, most) = (number(tab.attribute(slider, "min")), number(tab.attribute(slider, "max")))
  found = F64(number(tab.value(slider)) - least) / F64(most - least)
  expect (thumb_at(tab, slider, found).0 - thumb_at(tab, slider, fraction).0).abs() <= 1.0
}

test "Parent plates stays under the pointer, on the way out and back, and where it's let go" {
  set_time_limit(20m)
  (tab, pointer) = (open_exhibit(), each(Pointer.all))
  tab.click("Families")
  wait(200ms)
  pointer.press_thumb(tab, "Parent plates", way_along_parent_plates(18))
  for count in [19, 20, 21, 20] {
    pointer.drag_thumb(tab, "Parent plates", way_along_parent_plates(count))
    wait(300ms)
    expect_parent_plates(tab, count)
  }

  pointer.let_go(tab)
  wait(300ms)
  expect_parent_plates(tab, 20)

  // This one begins on the track, and is short enough for a browser to call it a tap.
  pointer.press_thumb(tab, "Parent plates", way_along_parent_plates(6))
  pointer.drag_thumb(tab, "Parent plates", way_along_parent_plates(10))
  wait(300ms)
  expect_parent_plates(tab, 10)
  pointer.let_go(tab)
  wait(300ms)
  expect_parent_plates(tab, 10)
}

test "Look back stays under the pointer, and returns to now when it's dragged back to its end" {
  set_time_limit(20m)
  (tab, pointer) = (open_exhibit(), each(Pointer.all))
  tab.click("Sun")
  wait(17s)
  tab.click("Sun")
  wait(3s)
  latest = number(tab.attribute("Look back", "max"))
  pointer.press_thumb(tab, "Look back", 1.0)
  pointer.drag_thumb(tab, "Look back", 0.5)
  wait(1s)
  moment = number(tab.value("Look back"))
  expect (2 * moment - latest).abs() < latest / 50
  expect caption(tab).starts_with("Looking back, at {(F64(moment) / 60.0).to_fixed(1)} of")

  pointer.drag_thumb(tab, "Look back", 1.0)
  pointer.let_go(tab)
  wait(300ms)
  expect is_at_now(tab)
}

// The places are few, so that a drag often goes back to one. The sun is on, so now keeps moving.
test "however a slider is dragged, its thumb is under the pointer and the page agrees with it" {
  set_time_limit(20m)
  (tab, pointer) = (open_exhibit(), each(Pointer.all))
  tab.click("Sun")
  tab.click("Families")
  wait(10s)
  var rng = random.new(1)
  for slider in ["Look back", "Parent plates"] {
    for _ in 0..4 {
      var fraction = 0.5
      pointer.press_thumb(tab, slider, 0.2)
      for _ in 0..5 {
        fraction = [0.0, 0.5, 1.0][rng.below(3)]
        pointer.drag_thumb(tab, slider, fraction)
        wait([0s, 200ms, 1s][rng.below(3)])
        expect_thumb_at(tab, slider, fraction)
      }

      pointer.let_go(tab)
      wait(200ms)
      expect_thumb_at(tab, slider, fraction)
      value = number(tab.value(slider))
      if slider == "Parent plates" {
        expect_parent_plates(tab, value)
      } else if fraction == 1.0 {
        expect is_at_now(tab)
      } else {
        expect caption(tab).starts_with("Looking back, at {(F64(value) / 60.0).to_fixed(1)} of")
      }
    }
  }
}

test "after a drag, a thumb follows a replay, Its parent and a change of tray" {
  set_time_limit(20m)
  (tab, pointer) = (open_exhibit(), each(Pointer.all))
  tab.click("Sun")
  tab.click("Families")
  wait(20s)
  for slider in ["Parent plates", "Look back"] {
    pointer.press_thumb(tab, slider, 0.2)
    pointer.drag_thumb(tab, slider, 0.75)
    pointer.let_go(tab)
    wait(200ms)
  }

  (count, dragged_to) = (number(tab.value("Parent plates")), number(tab.value("Look back")))
  tab.click("Replay")
  wait(1s)
  expect number(tab.value("Look back")) == dragged_to + 60
  tap_at(tab, 150.0, 80.0)
  replayed_to = number(tab.value("Look back"))
  tab.click("Its parent")
  wait(200ms)
  moment = number(tab.value("Look back"))
  expect moment < replayed_to
  expect caption(tab).starts_with("Looking back, at {(F64(moment) / 60.0).to_fixed(1)} of")

  tab.click("Fresh clay")
  tab.click("Families")
  wait(200ms)
  expect tab.value("Look back") == "0"
  pointer.press_thumb(tab, "Parent plates", 0.0)
  pointer.let_go(tab)
  wait(200ms)
  expect_parent_plates(tab, 2)
  tab.click("Bring mine back")
  wait(200ms)
  expect_parent_plates(tab, count)
  expect number(tab.value("Look back")) == moment
}

test "the arrows, End and Home move Parent plates" {
  set_time_limit(20m)
  tab = open_exhibit()
  tab.click("Families")
  wait(200ms)
  tab.focus("Parent plates")
  for (name, count) in [("right", 19), ("right", 20), ("end", 36), ("home", 2)] {
    tab.press(name)
    wait(200ms)
    expect_parent_plates(tab, count)
  }
}

test "the left arrow looks back by one moment, Home to the wet clay, and End returns to now" {
  set_time_limit(20m)
  tab = open_exhibit()
  tab.click("Sun")
  wait(17s)
  tab.click("Sun")
  wait(10s)
  (latest, counts) = (number(tab.value("Look back")), figures(tab))
  tab.focus("Look back")
  tab.press("left")
  wait(200ms)
  expect number(tab.value("Look back")) == latest - 1 and caption(tab).starts_with("Looking back")
  tab.press("home")
  wait(200ms)
  expect figures(tab) == ["0", "1", "0%"]
  tab.press("end")
  wait(200ms)
  expect is_at_now(tab) and figures(tab) == counts
}
