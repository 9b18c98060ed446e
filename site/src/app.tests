// The page as a whole: its layout and its GPU. Each rule's page tests are in that rule's own file.
import test_tabs { BoundingBox, BrowserTab, css, open_tab, wait }
import ./tabs {
  Pointer, caption, colors_below, dark_lines, dry_until_finished, figures, hold, look_after,
  open_exhibit, open_on_tour,
}

with test_tabs

// Nothing needs scrolling to, the caption ends inside its row, and the tray is where it was.
fn expect_to_fit(tab: BrowserTab, width: Int, height: Int, canvas: BoundingBox) {
  wait(200ms)
  for box in tab.bounding_boxes(css("button, input")) {
    expect box.x >= 0.0 and box.x + box.width <= F64(width) and box.y + box.height <= F64(height)
  }

  (words, stage) = (tab.bounding_box(css(".caption")), tab.bounding_box(css(".stage")))
  expect words.y + words.height <= stage.y + stage.height
  expect not tab.overflows_horizontally(css("html, button"))
  expect tab.bounding_box(css("canvas")) == canvas
}

test "a newcomer makes a first mosaic by the steps in README.md" {
  set_time_limit(20m)
  tab = open_on_tour()
  tab.click("Fresh clay")
  for y in [40.0, 90.0, 140.0] { Pointer.mouse.drag(tab, from: (10.0, y), to: (280.0, y)) }
  tab.click("Sun")
  wait(5s)
  expect figures(tab)[0] == "0"
  wait(7s)
  expect figures(tab)[0] != "0"
  wait(48s)
  expect caption(tab).starts_with("The mosaic is finished.")
  tab.click("Families")
  wait(200ms)
  expect caption(tab).starts_with("Each color is one of 18 plates that were once whole.")
}

test "the controls choose a tool, switch the sun and pour fresh clay" {
  set_time_limit(20m)
  tab = open_exhibit()
  tab.click("Thicken")
  wait(300ms)
  expect tab.attribute("Thicken", "aria-pressed") == "true"
  expect tab.attribute("Comb", "aria-pressed") == "false"
  expect caption(tab).starts_with("Hold to heap up the clay.")

  tab.click("Sun")
  wait(2s)
  expect caption(tab).ends_with("Stress is building.")
  wait(15s)
  tab.click("Sun")
  wait(200ms)
  expect caption(tab).starts_with("This clay is too stiff to work.")
  expect figures(tab).all(figure => figure is not "0" | "1" | "0%")

  tab.click("Fresh clay")
  wait(200ms)
  expect figures(tab) == ["0", "1", "0%"]
}

test "a browser with no GPU is told so" {
  expect caption(open_tab("/")) == "This exhibit needs a browser that has WebGPU."
}

test "the mosaic outlasts a lost GPU, and fresh clay clears it" {
  set_time_limit(20m)
  tab = open_exhibit()
  hold(tab, "Dryer", 200.0, 100.0, 6s)
  tab.hover("Sun")
  look_after(tab, 4s)
  before = colors_below(tab, 200.0, 75.0, 90)
  expect dark_lines(before) >= 2

  tab.lose_gpu(missing_for: 1s)
  look_after(tab, 4s)
  expect colors_below(tab, 200.0, 75.0, 90) == before

  tab.click("Fresh clay")
  look_after(tab, 0s)
  expect dark_lines(colors_below(tab, 200.0, 75.0, 90)) == 0
}

test "on a canvas that's a hair taller than it's wide, the tool is under the pointer" {
  set_time_limit(20m)
  (tab, canvas) = (open_exhibit(390, 696), css("canvas"))
  tab.click("Families")
  wait(300ms)
  box = tab.bounding_box(canvas)
  expect box.width < box.height < box.width + 0.5

  // The dryer's glow shows where the tool is.
  look_after(tab, 1s)
  bare = tab.color_at(canvas, 280.0, 250.0)
  tab.click("Dryer")
  tab.point_at(canvas, 280.0, 250.0)
  look_after(tab, 0s)
  expect tab.color_at(canvas, 280.0, 250.0).r > bare.r + 5
}

test "no button moves or resizes the tray, on a screen of any shape" {
  set_time_limit(80m)
  (tab, canvas) = (open_exhibit(), css("canvas"))
  for (width, height) in [
    (320, 568), (390, 700), (768, 1024), (1024, 1366), (667, 320), (1280, 720),
  ] {
    tab.resize(width, height)
    wait(200ms)
    (box, labels) = (tab.bounding_box(canvas), tab.texts(css("button")))

    // One cracked tray is set aside and another made, so that every button can be pressed.
    for _ in 0..2 {
      tab.click("Fresh clay")
      hold(tab, "Dryer", 144.0, 88.0, 3s)
    }

    wait(200ms)
    for label in labels + ["Fresh clay"] {
      // This one needs a pin, and has a test of its own.
      if label == "Its parent" { continue }
      tab.click(label)
      wait(200ms)
      expect tab.bounding_box(canvas) == box

      // The tray that comes back was left in Families.
      expect tab.is_visible("Parent plates") == (label is "Families" | "Replay" | "Bring mine back")
    }
  }
}

test "on three screens, the controls and captions fit and the tray stays put while looking back" {
  set_time_limit(20m)
  tab = open_exhibit()
  dry_until_finished(tab)
  for (width, height) in [(320, 568), (390, 700), (1280, 720)] {
    tab.resize(width, height)
    wait(200ms)
    canvas = tab.bounding_box(css("canvas"))
    for moment in [tab.attribute("Look back", "max") else "", "2400"] {
      tab.type("Look back", moment)
      for lens in ["Clay", "Stress", "Memory", "Families"] {
        tab.click(lens)
        expect_to_fit(tab, width, height, canvas)
      }
    }

    tab.finger_down(css("canvas"), canvas.width / 2.0, canvas.height / 2.0)
    tab.finger_up()
    for label in ["Its parent", "Replay", "Pause", "Its parent"] {
      expect_to_fit(tab, width, height, canvas)
      tab.click(label)
    }

    expect_to_fit(tab, width, height, canvas)
    tab.finger_down(css("canvas"), 2.0, 2.0)
    tab.finger_up()
    wait(200ms)
    expect tab.is_disabled("Its parent")
  }
}
