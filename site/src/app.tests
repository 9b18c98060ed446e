import random
import test_tabs { BoundingBox, BrowserTab, TestColor, becomes_true, css, open_tab, role, wait }
import ./families { most_families }
import ./hand { Tool }
import ./tabs {
  Pointer, areas, caption, color_at, colors_below, contrast, dark_lines, draw_for,
  dry_until_finished, expect_parent_plates, expect_tour_in_two_minutes, figures, hold, is_at_now,
  is_touring, look_after, look_back, number, open_exhibit, open_on_tour, point_at, tap_at, warning,
}
import ./words

with test_tabs

test "the controls choose a tool, switch the sun and pour fresh clay" {
  set_time_limit(20m)
  tab = open_exhibit()
  tab.click("Thicken")
  wait(300ms)
  expect tab.attribute("Thicken", "aria-pressed") == "true"
  expect tab.attribute("Comb", "aria-pressed") == "false"
  expect caption(tab).starts_with("Hold to heap up the clay.")

  tab.click("Sun")
  wait(2s)
  expect caption(tab).ends_with("Stress is building.")
  wait(15s)
  tab.click("Sun")
  wait(200ms)
  expect caption(tab).starts_with("This clay is too stiff to work.")
  expect figures(tab).all(figure => figure is not "0" | "1" | "0%")

  tab.click("Fresh clay")
  wait(200ms)
  expect figures(tab) == ["0", "1", "0%"]
}

test "wet clay lies in a wooden tray, and dries to pale plates with dark cracks" {
  set_time_limit(20m)
  tab = open_exhibit()
  look_after(tab, 0s)
  (wet, wood) = (color_at(tab, 200.0, 100.0), color_at(tab, 200.0, 179.0))
  expect 85 < wet.r < 150 and wet.r > wet.g > wet.b
  expect 40 < wood.r < 95 and wood.r > wood.b
  expect color_at(tab, 144.0, -10.0) == TestColor { r: 0x18, g: 0x14, b: 0x12, a: 255 }
  expect dark_lines(colors_below(tab, 200.0, 60.0, 100)) == 0

  tab.click("Sun")
  look_after(tab, 50s)
  dried = colors_below(tab, 200.0, 60.0, 100)
  expect dried.count(color => color.r > 180) > 60
  expect dark_lines(dried) >= 2
  expect caption(tab).starts_with("The mosaic is finished.")
}

test "a browser with no GPU is told so" {
  expect caption(open_tab("/")) == "This exhibit needs a browser that has WebGPU."
}

test "the comb follows the pointer, and leaves grooves that slump away" {
  set_time_limit(20m)
  tab = open_exhibit()
  Pointer.mouse.begin_drag(tab, from: (150.0, 130.0), to: (250.0, 130.0))
  look_after(tab, 0s)
  expect color_at(tab, 250.8, 130.0).b > 140
  expect contrast(colors_below(tab, 200.0, 126.0, 12)) > 30
  expect contrast(colors_below(tab, 200.0, 90.0, 12)) < 15

  look_after(tab, 7s)
  expect contrast(colors_below(tab, 200.0, 126.0, 12)) < 15
}

test "clay that has only just set takes no grooves" {
  set_time_limit(20m)
  tab = open_exhibit()
  tab.click("Sun")
  wait(6s)
  tab.click("Sun")
  Pointer.mouse.begin_drag(tab, from: (150.0, 130.0), to: (250.0, 130.0))
  look_after(tab, 0s)
  expect caption(tab).starts_with("This clay has hardened.")
  expect contrast(colors_below(tab, 200.0, 126.0, 12)) < 15
}

test "no tool marks the picture of clay that has set" {
  set_time_limit(20m)
  tab = open_exhibit()
  tab.click("Sun")
  wait(6s)
  tab.click("Sun")
  look_after(tab, 1s)
  unmarked = colors_below(tab, 200.0, 100.0, 24)
  for tool in ["Shake", "Comb", "Thicken", "Thin"] {
    tab.click(tool)
    Pointer.mouse.press_tray(tab, 200.0, 20.0)
    tab.set_frame_rate(60)
    wait(500ms)
    point_at(tab, 200.0, 120.0)
    draw_for(tab, 34ms)

    // Shaking moves the whole tray, so only its ripples can be looked for.
    seen = colors_below(tab, 200.0, 100.0, 24)
    expect contrast(seen) <= contrast(unmarked) + 4
    expect tool == "Shake" or seen == unmarked
    tab.pointer_up()
    tab.set_frame_rate(10)
    wait(2s)
  }
}

test "a mound is lit on the lamp's side, a hollow on the other, and the dryer pales a spot" {
  set_time_limit(20m)
  tab = open_exhibit()
  hold(tab, "Dryer", 60.0, 120.0, 5s)
  hold(tab, "Thicken", 150.0, 120.0, 1s)
  hold(tab, "Thin", 230.0, 60.0, 1s)
  look_after(tab, 0s)
  expect color_at(tab, 138.0, 104.0).r > color_at(tab, 159.0, 132.0).r + 15
  expect color_at(tab, 216.0, 41.0).r < color_at(tab, 244.0, 79.0).r - 5

  // These are spread out, since a crack could run right down one column.
  dried = List.filled_by(20, k => color_at(tab, 56.0 + F64(k % 5) * 2.0, 117.0 + F64(k / 5) * 2.0))
  expect dried.count(color => color.g > 140) > 10

  // The ring shows how far the tool reaches.
  expect colors_below(tab, 230.0, 37.0, 8).any(color => color.b > 100)
}

test "shaking moves the tray and ripples the clay" {
  set_time_limit(20m)
  tab = open_exhibit()
  tab.click("Shake")
  Pointer.mouse.press_tray(tab, 100.0, 20.0)
  wait(300ms)
  tab.set_frame_rate(60)
  wait(200ms)
  point_at(tab, 100.0, 150.0)
  draw_for(tab, 34ms)
  expect color_at(tab, 200.0, -4.5).r == 0x18
  expect contrast(colors_below(tab, 200.0, 100.0, 24)) > 15
}

// How many hues cover at least three of 60 places that are spread over the tray.
fn hue_count(tab: BrowserTab) -> Int {
  var counts = Map<(Bool, Bool, Bool), Int>()
  for k in 0..60 {
    color = color_at(tab, 18.0 + F64(k % 10) * 28.0, 18.0 + F64(k / 10) * 28.0)
    is_in_gap = color.r + color.g + color.b < 200
    hue = (color.r > color.g, color.g * 10 > color.b * 8, color.r * 10 > color.g * 17)
    if not is_in_gap { counts.get_or_insert(hue, 0) += 1 }
  }

  counts.count((_, count) => count >= 3)
}

// How far down the tray to go, to be in the middle of a piece.
fn clear_of_cracks(tab: BrowserTab, x: F64) -> F64 {
  for y in 60..140 by 3 {
    if contrast(colors_below(tab, x, F64(y) - 3.0, 12)) < 8 { return F64(y) }
  }

  panic("no piece is 6 mm across")
}

test "the families are glazed, and pointing at a piece lights it and adds up its parent" {
  set_time_limit(20m)
  tab = open_exhibit()
  tab.click("Sun")
  wait(17s)
  tab.click("Sun")
  tab.click("Families")
  look_after(tab, 1s)
  expect caption(tab).starts_with("Each color is one of 18 plates that were once whole.")
  expect hue_count(tab) > 2

  tab.type("Parent plates", "2")
  look_after(tab, 0s)
  expect hue_count(tab) == 2 and tab.texts(css(".parent-plates span")) == ["2"]

  y = clear_of_cracks(tab, 150.0)
  unlit = color_at(tab, 150.0, y)
  point_at(tab, 150.0, y)
  look_after(tab, 0s)
  expect color_at(tab, 150.0, y).b > unlit.b + 40
  expect areas(tab) is [piece, sibling, parent] and piece > 0 and piece + sibling == parent
}

test "the stress lens is blue on wet clay, and bright on drying clay except by the rim" {
  set_time_limit(20m)
  tab = open_exhibit()
  tab.click("Stress")
  look_after(tab, 1s)
  slack = color_at(tab, 144.0, 88.0)
  expect slack.r < 30 and slack.b > 45

  tab.click("Sun")
  look_after(tab, 9s)
  expect color_at(tab, 144.0, 88.0).r > 200 and color_at(tab, 144.0, 174.0).r < 170
  expect caption(tab).starts_with("Blue clay is slack, bright is about to break, and gray is")
}

// The colors of five runs of pixels, each from the top of the tray to the bottom.
fn colors_down_tray(tab: BrowserTab) -> List<TestColor> {
  [44.0, 94.0, 144.0, 194.0, 244.0].flat_map(x => colors_below(tab, x, 4.0, 310))
}

test "in a finished, shaken tray, strips too narrow for a crack to start in are blue or gray" {
  set_time_limit(20m)
  tab = open_exhibit()
  tab.click("Shake")
  Pointer.mouse.press_tray(tab, 144.0, 10.0)
  for k in 0..8 {
    point_at(tab, 144.0, if k % 2 == 0 { 166.0 } else { 10.0 })
    wait(100ms)
  }

  tab.pointer_up()
  dry_until_finished(tab)
  look_after(tab, 0s)
  plain = colors_down_tray(tab)
  tab.click("Stress")
  look_after(tab, 1s)

  // These have a crack within three pixels, or about 1.6 mm, both above and below.
  var narrow = List<TestColor>()
  for k, color in colors_down_tray(tab) {
    sides = [plain[max(k - 3, 0)..k], plain[k + 1..min(k + 4, plain.size)]]
    if sides.all(side => side.any(beside => beside.r < 130)) { narrow.push(color) }
  }

  expect narrow.count(color => color.r > 128 or color.r > color.b + 2) == 0
  expect narrow.count(color => color.r > 90 and color.b < color.r + 10) > 10
  expect caption(tab).starts_with("Drying is over, and this is the stress that was left.")
  expect not caption(tab).contains("about to break")
}

test "the memory lens shows a stroke after its grooves have gone" {
  set_time_limit(20m)
  tab = open_exhibit()
  Pointer.mouse.drag(tab, from: (100.0, 130.0), to: (250.0, 130.0))
  tab.click("Memory")
  look_after(tab, 8s)
  expect colors_below(tab, 200.0, 122.0, 30).any(color => color.r > 140 and color.r > color.b)
  expect colors_below(tab, 200.0, 40.0, 30).all(color => color.r < 70 and color.r < color.b)
}

test "the page starts on a tour, which a touch ends and a button brings back" {
  set_time_limit(20m)
  invitation = "Touch the tray to make your own."
  tab = open_on_tour()
  look_after(tab, 2s)
  expect tab.is_visible(invitation)
  expect contrast(colors_below(tab, 144.0, 100.0, 20)) > 30

  hold(tab, "Comb", 50.0, 50.0, 300ms)
  expect not tab.is_visible(invitation)
  tab.click("Watch a demo")
  wait(300ms)
  expect tab.is_visible(invitation)
}

// Lets the tour go on until it has poured its next tray.
fn watch_one_design(tab: BrowserTab) {
  expect becomes_true(60s, () => figures(tab)[0] != "0")
  expect becomes_true(120s, () => figures(tab)[0] == "0")
}

test "a mosaic comes back as it was left, after two designs of the tour" {
  set_time_limit(20m)
  tab = open_exhibit()
  dry_until_finished(tab)
  tab.click("Families")
  wait(200ms)
  tab.type("Parent plates", "7")
  look_after(tab, 1s)
  (picture, counts) = (colors_below(tab, 144.0, 4.0, 310), figures(tab))

  tab.click("Watch a demo")
  wait(200ms)
  for _ in 0..2 { watch_one_design(tab) }
  tab.click("Bring mine back")
  look_after(tab, 0s)
  expect colors_below(tab, 144.0, 4.0, 310) == picture
  expect tab.value("Parent plates") == "7" and figures(tab) == counts
  expect tab.is_disabled("Bring mine back")
    and not tab.is_visible("Touch the tray to make your own.")
}

test "there's nothing to bring back until a visitor's cracked tray is replaced, or after a reload" {
  set_time_limit(20m)
  tab = open_on_tour()
  expect tab.is_disabled("Bring mine back")
  tab.click("Next design")
  wait(200ms)
  expect tab.is_disabled("Bring mine back")
  watch_one_design(tab)
  expect tab.is_disabled("Bring mine back")

  hold(tab, "Comb", 50.0, 50.0, 200ms)
  Pointer.mouse.drag(tab, from: (50.0, 50.0), to: (250.0, 130.0))
  tab.click("Fresh clay")
  wait(200ms)
  expect tab.is_disabled("Bring mine back")

  hold(tab, "Dryer", 200.0, 100.0, 4s)
  tab.click("Fresh clay")
  wait(200ms)
  expect not tab.is_disabled("Bring mine back")
  tab.reload()
  wait(300ms)
  expect tab.is_disabled("Bring mine back")
}

test "when two cracked trays change places, each is drawn with its own cracks, lens and slider" {
  set_time_limit(20m)
  tab = open_exhibit()
  var left = List<(List<TestColor>, List<Text>, Text)>()
  for (x, count) in [(190.0, "3"), (210.0, "9")] {
    tab.click("Fresh clay")
    hold(tab, "Dryer", x, 100.0, 6s)
    tab.click("Families")
    wait(200ms)
    tab.type("Parent plates", count)
    look_after(tab, 6s)
    left.push((colors_below(tab, 200.0, 75.0, 90), figures(tab), count))
  }

  expect left[0].0 != left[1].0
  for seen in left {
    tab.click("Bring mine back")
    look_after(tab, 0s)
    expect (colors_below(tab, 200.0, 75.0, 90), figures(tab), tab.value("Parent plates")) == seen
  }
}

test "the mosaic outlasts a lost GPU, and fresh clay clears it" {
  set_time_limit(20m)
  tab = open_exhibit()
  hold(tab, "Dryer", 200.0, 100.0, 6s)
  tab.hover("Sun")
  look_after(tab, 4s)
  before = colors_below(tab, 200.0, 75.0, 90)
  expect dark_lines(before) >= 2

  tab.lose_gpu(missing_for: 1s)
  look_after(tab, 4s)
  expect colors_below(tab, 200.0, 75.0, 90) == before

  tab.click("Fresh clay")
  look_after(tab, 0s)
  expect dark_lines(colors_below(tab, 200.0, 75.0, 90)) == 0
}

test "a crack glows as it runs, and the dried stroke shows as cracks that lie along it" {
  set_time_limit(20m)
  tab = open_exhibit()
  Pointer.mouse.drag(tab, from: (2.0, 130.0), to: (286.0, 130.0))
  tab.click("Dryer")
  Pointer.mouse.press_tray(tab, 200.0, 130.0)
  expect becomes_true(5s, () => figures(tab)[0] == "1")
  tab.pointer_up()
  tab.hover("Sun")
  look_after(tab, 0s)
  expect [188.0, 192.0, 208.0, 212.0].any(
    x => colors_below(tab, x, 120.0, 36).any(color => color.r > 215)
  )

  tab.click("Sun")
  look_after(tab, 35s)
  var down = 0, along = 0
  for k in 0..6 {
    (x, y) = (30.0 + F64(k) * 22.0, 126.0 + F64(k) * 1.5)
    down += dark_lines(colors_below(tab, x, 120.0, 36))
    along += dark_lines(List.filled_by(36, step => color_at(tab, x + F64(step) * 0.55, y)))
  }

  expect down >= 12 and down > 2 * along
}

test "on a phone the tray is turned, the controls fit, and only the first finger combs" {
  set_time_limit(20m)
  (tab, canvas) = (open_exhibit(390, 700), css("canvas"))
  for box in tab.bounding_boxes(css("button")) {
    expect box.x >= 0.0 and box.x + box.width <= 390.0 and box.y + box.height <= 700.0
  }

  tab.finger_down(canvas, 120.0, 60.0)
  tab.finger_down(canvas, 120.0, 330.0, finger: 2)
  tab.finger_move(canvas, 270.0, 330.0, finger: 2)
  tab.finger_move(canvas, 270.0, 60.0)
  tab.finger_up(finger: 2)
  tab.finger_up()
  look_after(tab, 0s)
  expect contrast(List.filled_by(12, k => tab.color_at(canvas, 195.0, 54.0 + F64(k)))) > 30
  expect contrast(List.filled_by(12, k => tab.color_at(canvas, 195.0, 324.0 + F64(k)))) < 15
}

test "the dryer casts a warm glow before it's pressed" {
  set_time_limit(20m)
  tab = open_exhibit()
  tab.click("Dryer")
  look_after(tab, 0s)
  unlit = color_at(tab, 200.0, 100.0)
  point_at(tab, 200.0, 100.0)
  look_after(tab, 0s)
  expect color_at(tab, 200.0, 100.0).r > unlit.r + 15
}

test "on a canvas that's a hair taller than it's wide, the tool is under the pointer" {
  set_time_limit(20m)
  (tab, canvas) = (open_exhibit(390, 696), css("canvas"))
  tab.click("Families")
  wait(300ms)
  box = tab.bounding_box(canvas)
  expect box.width < box.height < box.width + 0.5

  // The dryer's glow shows where the tool is.
  look_after(tab, 1s)
  bare = tab.color_at(canvas, 280.0, 250.0)
  tab.click("Dryer")
  tab.point_at(canvas, 280.0, 250.0)
  look_after(tab, 0s)
  expect tab.color_at(canvas, 280.0, 250.0).r > bare.r + 5
}

test "no button moves or resizes the tray, on a screen of any shape" {
  set_time_limit(20m)
  (tab, canvas) = (open_exhibit(), css("canvas"))
  for (width, height) in [
    (320, 568), (390, 700), (768, 1024), (1024, 1366), (667, 320), (1280, 720),
  ] {
    tab.resize(width, height)
    wait(200ms)
    (box, labels) = (tab.bounding_box(canvas), tab.texts(css("button")))

    // One cracked tray is set aside and another made, so that every button can be pressed.
    for _ in 0..2 {
      tab.click("Fresh clay")
      hold(tab, "Dryer", 144.0, 88.0, 3s)
    }

    wait(200ms)
    for label in labels + ["Fresh clay"] {
      // This one needs a pin, and has a test of its own.
      if label == "Its parent" { continue }
      tab.click(label)
      wait(200ms)
      expect tab.bounding_box(canvas) == box

      // The tray that comes back was left in Families.
      expect tab.is_visible("Parent plates") == (label is "Families" | "Replay" | "Bring mine back")
    }
  }
}

test "through each lens, a moment is drawn and counted just as it was" {
  set_time_limit(20m)
  tab = open_exhibit()
  Pointer.mouse.drag(tab, from: (2.0, 130.0), to: (286.0, 60.0))
  tab.click("Sun")
  wait(11s)
  noted = ["Stress", "Clay", "Memory", "Families"].map(lens => {
    tab.click(lens)
    look_after(tab, 800ms)
    (lens, tab.value("Look back"), colors_below(tab, 144.0, 40.0, 150), figures(tab))
  })

  tab.click("Clay")
  wait(40s)
  expect caption(tab).starts_with("The mosaic is finished.") and caption(tab).contains("Replay")
  for (lens, moment, picture, counts) in noted {
    tab.click(lens)
    look_back(tab, moment)
    look_after(tab, 1s)
    expect colors_below(tab, 144.0, 40.0, 150) == picture and figures(tab) == counts
    expect counts[0] != "0" and (lens != "Stress" or picture.any(color => color.r > 200))
  }

  tab.click("Clay")
  look_back(tab, "0")
  look_after(tab, 1s)
  expect figures(tab) == ["0", "1", "0%"] and dark_lines(colors_below(tab, 200.0, 60.0, 100)) == 0
  expect caption(tab).starts_with("Looking back, at 0.0 of 4")
}

test "the slider and Replay wait for a crack, and Replay reads Pause until it reaches now" {
  set_time_limit(20m)
  tab = open_exhibit()
  tab.click("Sun")
  wait(3s)
  expect tab.is_disabled("Look back") and tab.is_disabled("Replay")
  wait(10s)
  expect is_at_now(tab)

  look_back(tab, "600")
  tab.click("Replay")
  wait(1s)
  tab.click("Pause")
  wait(1s)
  expect caption(tab).starts_with("Looking back, at 11.0 of 13.0 seconds.")
  tab.click("Replay")
  wait(200ms)
  look_back(tab, "720")
  expect tab.value("Look back") == "720"
  tab.click("Replay")
  wait(800ms)
  expect tab.is_visible("Pause")
  wait(400ms)
  expect tab.is_visible("Replay") and is_at_now(tab)

  // The slider's place is kept with the tray.
  look_back(tab, "300")
  tab.click("Fresh clay")
  wait(200ms)
  expect tab.is_disabled("Look back")
  tab.click("Bring mine back")
  wait(200ms)
  expect tab.value("Look back") == "300"
  tab.click("Comb")
  wait(200ms)
  expect is_at_now(tab)
}

fn is_pin_red(color: TestColor) -> Bool { color.r > 190 and color.g < 90 }

test "a tapped piece stays marked and lit, and Its parent leads up to the whole tray" {
  set_time_limit(20m)
  tab = open_exhibit()
  dry_until_finished(tab)
  tab.click("Families")
  look_after(tab, 1s)
  expect tab.is_disabled("Its parent")

  // These start clear of the pin's mark.
  unlit = colors_below(tab, 150.0, 85.0, 20)
  point_at(tab, 150.0, 80.0)
  look_after(tab, 0s)
  pointed = colors_below(tab, 150.0, 85.0, 20)
  tap_at(tab, 150.0, 80.0)
  point_at(tab, 20.0, 20.0)
  look_after(tab, 0s)
  expect colors_below(tab, 150.0, 85.0, 20) == pointed and pointed != unlit
  expect colors_below(tab, 150.0, 76.0, 16).any(is_pin_red)

  tapped = areas(tab)
  var presses = 0
  while not tab.is_disabled("Its parent") {
    (parent, moment) = (areas(tab)[2], tab.value("Look back").to_int() else 0)
    tab.click("Its parent")
    wait(200ms)
    expect areas(tab)[0] == parent and (tab.value("Look back").to_int() else moment) < moment
    presses += 1
  }

  expect presses > 4 and areas(tab) == [50_688]
  look_after(tab, 0s)
  expect color_at(tab, 250.0, 150.0).r > 150

  tab.click("Clay")
  look_after(tab, 1s)
  expect not colors_below(tab, 150.0, 76.0, 16).any(is_pin_red)
  tab.click("Families")
  tab.click("Replay")
  wait(40s)
  expect areas(tab) == tapped and is_at_now(tab)
}

// Nothing needs scrolling to, the caption ends inside its row, and the tray is where it was.
fn expect_to_fit(tab: BrowserTab, width: Int, height: Int, canvas: BoundingBox) {
  wait(200ms)
  for box in tab.bounding_boxes(css("button, input")) {
    expect box.x >= 0.0 and box.x + box.width <= F64(width) and box.y + box.height <= F64(height)
  }

  (words, stage) = (tab.bounding_box(css(".caption")), tab.bounding_box(css(".stage")))
  expect words.y + words.height <= stage.y + stage.height
  expect not tab.overflows_horizontally(css("html, button"))
  expect tab.bounding_box(css("canvas")) == canvas
}

test "on three screens, the controls and captions fit and the tray stays put while looking back" {
  set_time_limit(20m)
  tab = open_exhibit()
  dry_until_finished(tab)
  for (width, height) in [(320, 568), (390, 700), (1280, 720)] {
    tab.resize(width, height)
    wait(200ms)
    canvas = tab.bounding_box(css("canvas"))
    for moment in [tab.attribute("Look back", "max") else "", "2400"] {
      tab.type("Look back", moment)
      for lens in ["Clay", "Stress", "Memory", "Families"] {
        tab.click(lens)
        expect_to_fit(tab, width, height, canvas)
      }
    }

    tab.finger_down(css("canvas"), canvas.width / 2.0, canvas.height / 2.0)
    tab.finger_up()
    for label in ["Its parent", "Replay", "Pause", "Its parent"] {
      expect_to_fit(tab, width, height, canvas)
      tab.click(label)
    }

    expect_to_fit(tab, width, height, canvas)
    tab.finger_down(css("canvas"), 2.0, 2.0)
    tab.finger_up()
    wait(200ms)
    expect tab.is_disabled("Its parent")
  }
}

test "with the pointer resting on the tray, the caption warns and then the tour returns" {
  set_time_limit(20m)
  tab = open_exhibit()
  Pointer.mouse.drag(tab, from: (50.0, 130.0), to: (250.0, 130.0))
  wait(109s)
  expect caption(tab).starts_with("Drag to comb the clay")
  point_at(tab, 250.0, 130.0)
  wait(2s)
  expect caption(tab) == warning
  wait(10s)
  expect is_touring(tab) and tab.is_disabled("Bring mine back")

  // A touch ends it as usual.
  tab.pointer_down()
  tab.pointer_up()
  expect_tour_in_two_minutes(tab)
}

test "a move or a button answers the warning, and the mosaic comes back after the tour" {
  set_time_limit(20m)
  tab = open_exhibit()
  dry_until_finished(tab)
  counts = figures(tab)
  wait(114s)
  expect caption(tab) == warning
  point_at(tab, 50.0, 130.0)
  wait(200ms)
  expect caption(tab).starts_with("The mosaic is finished.")

  wait(115s)
  expect caption(tab) == warning
  tab.click("Stress")
  expect_tour_in_two_minutes(tab)
  tab.click("Bring mine back")
  wait(200ms)
  expect figures(tab) == counts and caption(tab).starts_with("Drying is over")
  expect tab.attribute("Sun", "aria-pressed") == "true"
}

test "time doesn't count while the page is hidden" {
  set_time_limit(20m)
  tab = open_exhibit()
  wait(60s)
  tab.hide()
  wait(10m)
  tab.show()
  wait(49s)
  expect caption(tab).starts_with("Drag to comb the clay")
  wait(10s)
  expect caption(tab) == warning
  wait(2s)
  expect is_touring(tab)
}

test "a press on the tray, a button or a slider keeps the tour away while it's held" {
  set_time_limit(20m)
  tab = open_exhibit()
  tab.click("Families")
  wait(200ms)
  usual = caption(tab)
  (target, time) =
    each((css("canvas"), 5m), (role(:button, "Sun"), 125s), (css(".parent-plates input"), 125s))
  tab.hover(target)
  tab.pointer_down()
  wait(time)
  expect caption(tab) == usual

  // Sliding off the button first leaves the sun off.
  tab.point_at(css("h1"), 5.0, 5.0)
  tab.pointer_up()
  expect_tour_in_two_minutes(tab)
}

test "a second finger keeps the tour away after the first has lifted, until it's interrupted" {
  set_time_limit(20m)
  (tab, canvas) = (open_exhibit(), css("canvas"))
  tab.finger_down(canvas, 120.0, 160.0)
  tab.finger_down(canvas, 220.0, 160.0, finger: 2)
  tab.finger_up()
  wait(125s)
  expect caption(tab).starts_with("Drag to comb the clay")
  tab.cancel_touch()
  expect_tour_in_two_minutes(tab)
}

test "a press or a key that does nothing else answers the warning, but doesn't end the tour" {
  set_time_limit(20m)
  tab = open_on_tour()
  tab.finger_down(css(".caption small"), 20.0, 5.0)
  tab.press("left")
  wait(200ms)
  expect is_touring(tab)

  // The words under the finger go away, and its lifting still has to be heard.
  tab.click("Fresh clay")
  wait(200ms)
  tab.finger_up()
  for is_key in [true, false] {
    wait(115s)
    expect caption(tab) == warning
    if is_key { tab.press("left") } else { tap_disabled_button(tab) }
    wait(200ms)
    expect caption(tab).starts_with("Drag to comb the clay")
  }

  wait(120s)
  expect is_touring(tab)
}

fn tap_disabled_button(tab: BrowserTab) {
  expect tab.is_disabled("Bring mine back")
  (row, button) = (tab.bounding_box(css(".trays")), tab.bounding_box("Bring mine back"))
  tab.finger_down(css(".trays"), button.x - row.x + 20.0, button.y - row.y + 9.0)
  tab.finger_up()
}

// Where the middle of a slider's thumb is, at this fraction of the way along. It's 16 pixels wide.
fn thumb_at(tab: BrowserTab, slider: Str, fraction: F64) -> (F64, F64) {
  box = tab.bounding_box(slider)
  (8.0 + (box.width - 16.0) * fraction, box.height / 2.0)
}

fn Pointer.press_thumb(self, tab: BrowserTab, slider: Str, fraction: F64) {
  (x, y) = thumb_at(tab, slider, fraction)
  @press(tab, slider, x, y)
}

fn Pointer.drag_thumb(self, tab: BrowserTab, slider: Str, fraction: F64) {
  (x, y) = thumb_at(tab, slider, fraction)
  @move(tab, slider, x, y)
}

fn way_along_parent_plates(count: Int) -> F64 { F64(count - 2) / F64(most_families - 2) }

test "Parent plates stays under the pointer, on the way out and back, and where it's let go" {
  set_time_limit(20m)
  (tab, pointer) = (open_exhibit(), each(Pointer.all))
  tab.click("Families")
  wait(200ms)
  pointer.press_thumb(tab, "Parent plates", way_along_parent_plates(18))
  for count in [19, 20, 21, 20] {
    pointer.drag_thumb(tab, "Parent plates", way_along_parent_plates(count))
    wait(300ms)
    expect_parent_plates(tab, count)
  }

  pointer.let_go(tab)
  wait(300ms)
  expect_parent_plates(tab, 20)

  // This one begins on the track, and is short enough for a browser to call it a tap.
  pointer.press_thumb(tab, "Parent plates", way_along_parent_plates(6))
  pointer.drag_thumb(tab, "Parent plates", way_along_parent_plates(10))
  wait(300ms)
  expect_parent_plates(tab, 10)
  pointer.let_go(tab)
  wait(300ms)
  expect_parent_plates(tab, 10)
}

test "Look back stays under the pointer, and returns to now when it's dragged back to its end" {
  set_time_limit(20m)
  (tab, pointer) = (open_exhibit(), each(Pointer.all))
  tab.click("Sun")
  wait(17s)
  tab.click("Sun")
  wait(3s)
  latest = number(tab.attribute("Look back", "max"))
  pointer.press_thumb(tab, "Look back", 1.0)
  pointer.drag_thumb(tab, "Look back", 0.5)
  wait(1s)
  moment = number(tab.value("Look back"))
  expect (2 * moment - latest).abs() < latest / 50
  expect caption(tab).starts_with("Looking back, at {(F64(moment) / 60.0).to_fixed(1)} of")

  pointer.drag_thumb(tab, "Look back", 1.0)
  pointer.let_go(tab)
  wait(300ms)
  expect is_at_now(tab)
}

// A slider's thumb is within a pixel of this fraction of the way along.
fn expect_thumb_at(tab: BrowserTab, slider: Str, fraction: F64) {
  (least, most) = (number(tab.attribute(slider, "min")), number(tab.attribute(slider, "max")))
  found = F64(number(tab.value(slider)) - least) / F64(most - least)
  expect (thumb_at(tab, slider, found).0 - thumb_at(tab, slider, fraction).0).abs() <= 1.0
}

// The places are few, so that a drag often goes back to one. The sun is on, so now keeps moving.
test "however a slider is dragged, its thumb is under the pointer and the page agrees with it" {
  set_time_limit(20m)
  (tab, pointer) = (open_exhibit(), each(Pointer.all))
  tab.click("Sun")
  tab.click("Families")
  wait(10s)
  var rng = random.new(1)
  for slider in ["Look back", "Parent plates"] {
    for _ in 0..4 {
      var fraction = 0.5
      pointer.press_thumb(tab, slider, 0.2)
      for _ in 0..5 {
        fraction = [0.0, 0.5, 1.0][rng.below(3)]
        pointer.drag_thumb(tab, slider, fraction)
        wait([0s, 200ms, 1s][rng.below(3)])
        expect_thumb_at(tab, slider, fraction)
      }

      pointer.let_go(tab)
      wait(200ms)
      expect_thumb_at(tab, slider, fraction)
      value = number(tab.value(slider))
      if slider == "Parent plates" {
        expect_parent_plates(tab, value)
      } else if fraction == 1.0 {
        expect is_at_now(tab)
      } else {
        expect caption(tab).starts_with("Looking back, at {(F64(value) / 60.0).to_fixed(1)} of")
      }
    }
  }
}

test "after a drag, a thumb follows a replay, Its parent and a change of tray" {
  set_time_limit(20m)
  (tab, pointer) = (open_exhibit(), each(Pointer.all))
  tab.click("Sun")
  tab.click("Families")
  wait(20s)
  for slider in ["Parent plates", "Look back"] {
    pointer.press_thumb(tab, slider, 0.2)
    pointer.drag_thumb(tab, slider, 0.75)
    pointer.let_go(tab)
    wait(200ms)
  }

  (count, dragged_to) = (number(tab.value("Parent plates")), number(tab.value("Look back")))
  tab.click("Replay")
  wait(1s)
  expect number(tab.value("Look back")) == dragged_to + 60
  tap_at(tab, 150.0, 80.0)
  replayed_to = number(tab.value("Look back"))
  tab.click("Its parent")
  wait(200ms)
  moment = number(tab.value("Look back"))
  expect moment < replayed_to
  expect caption(tab).starts_with("Looking back, at {(F64(moment) / 60.0).to_fixed(1)} of")

  tab.click("Fresh clay")
  tab.click("Families")
  wait(200ms)
  expect tab.value("Look back") == "0"
  pointer.press_thumb(tab, "Parent plates", 0.0)
  pointer.let_go(tab)
  wait(200ms)
  expect_parent_plates(tab, 2)
  tab.click("Bring mine back")
  wait(200ms)
  expect_parent_plates(tab, count)
  expect number(tab.value("Look back")) == moment
}

// The page is hidden and shown again, and no release reaches it.
fn change_tabs(tab: BrowserTab) {
  tab.hide()
  wait(1s)
  tab.show()
}

fn hold_and_change_tabs(tab: BrowserTab) {
  Pointer.mouse.press_tray(tab, 50.0, 130.0)
  wait(1s)
  change_tabs(tab)
}

fn rest_and_cross_tray(tab: BrowserTab) {
  wait(5s)
  for k in 1..=10 {
    wait(1s)
    point_at(tab, 50.0 + F64(k) * 20.0, 130.0)
  }
}

test "a dryer that was held when the page was hidden dries no more clay, and the tour returns" {
  set_time_limit(20m)
  tab = open_exhibit()
  tab.click("Dryer")
  hold_and_change_tabs(tab)

  // The crack that it started runs on for a moment.
  wait(2s)
  dried = (figures(tab), tab.attribute("Look back", "max"))
  rest_and_cross_tray(tab)
  expect (figures(tab), tab.attribute("Look back", "max")) == dried and dried.1 != "0"
  expect_tour_in_two_minutes(tab)
}

fn has_memory(tab: BrowserTab) -> Bool {
  colors_below(tab, 200.0, 122.0, 30).any(color => color.r >= 70 or color.r >= color.b)
}

test "a comb that was held when the page was hidden leaves nothing in Memory, until a new press" {
  set_time_limit(20m)
  tab = open_exhibit()
  tab.click("Memory")
  hold_and_change_tabs(tab)
  rest_and_cross_tray(tab)
  look_after(tab, 0s)
  expect not has_memory(tab)

  tab.pointer_up()
  Pointer.mouse.drag(tab, from: (250.0, 130.0), to: (100.0, 130.0))
  look_after(tab, 8s)
  expect has_memory(tab)
}

test "a press on the title doesn't keep the tour away once the page has been hidden" {
  set_time_limit(20m)
  tab = open_exhibit()
  tab.hover(css("h1"))
  tab.pointer_down()
  wait(1s)
  change_tabs(tab)
  expect_tour_in_two_minutes(tab)
}

// The ways for a press to end with no release reaching the page.
table Ending     | pointer: Pointer {
  mouse_hidden   | :mouse
  finger_hidden  | :finger
  seen_unpressed | :mouse
}

// The tab's own pointer stays down, so its later moves say that it is.
fn Ending.happen(self, tab: BrowserTab, target: Str) {
  if self == :seen_unpressed { tab.fire_event(target, "pointermove") } else { change_tabs(tab) }
}

test "however a press ends, no tool changes the clay afterward" {
  set_time_limit(20m)
  (tab, canvas, ending) = (open_exhibit(), css("canvas"), each(Ending.all))
  look_after(tab, 0s)
  untouched = colors_below(tab, 190.0, 90.0, 100)
  for tool in Tool.all {
    tab.click(words.tool_name(tool))
    ending.pointer.press_tray(tab, 250.0, 130.0)
    wait(200ms)
    ending.happen(tab, canvas)
    for x in [190.0, 100.0] {
      ending.pointer.move_on_tray(tab, x, 130.0)
      wait(500ms)
    }

    look_after(tab, 0s)
    expect colors_below(tab, 190.0, 90.0, 100) == untouched
    ending.pointer.let_go(tab)
  }
}

test "however a press ends, and wherever it began, the tour returns two minutes later" {
  set_time_limit(20m)
  (tab, ending) = (open_exhibit(), each(Ending.all))
  tab.click("Families")
  wait(200ms)
  targets = [css("canvas"), css("h1"), css(".parent-plates input")]
  if ending.pointer == :finger {
    for k, target in targets { tab.finger_down(target, 9.0, 9.0, finger: k + 1) }
  } else {
    Pointer.mouse.press(tab, each(targets), 9.0, 9.0)
  }

  wait(1s)
  ending.happen(tab, css("h1"))
  expect_tour_in_two_minutes(tab)
}

test "a new press ends one whose release was missed, and nothing is combed between the two" {
  set_time_limit(20m)
  tab = open_exhibit()
  look_after(tab, 0s)
  untouched = colors_below(tab, 190.0, 90.0, 100)
  Pointer.mouse.press_tray(tab, 250.0, 130.0)
  tab.fire_event(css("canvas"), "pointerdown")
  look_after(tab, 0s)
  expect colors_below(tab, 190.0, 90.0, 100) == untouched
}

test "Parent plates keeps its value on fresh clay, and in the returning tour" {
  set_time_limit(20m)
  tab = open_exhibit()
  tab.click("Families")
  wait(200ms)
  tab.type("Parent plates", "5")
  tab.click("Fresh clay")
  tab.click("Families")
  wait(200ms)
  expect_parent_plates(tab, 5)

  expect becomes_true(121s, () => is_touring(tab))
  expect becomes_true(90s, () => tab.is_visible("Parent plates"))
  expect_parent_plates(tab, 5)
  expect is_touring(tab) and caption(tab).starts_with("Each color is one of 5 plates")
}

test "Bring mine back pours away a stroke that hasn't been dried, and is then disabled" {
  set_time_limit(20m)
  tab = open_exhibit()
  dry_until_finished(tab)
  counts = figures(tab)
  tab.click("Fresh clay")
  Pointer.mouse.drag(tab, from: (50.0, 130.0), to: (250.0, 130.0))
  wait(200ms)
  expect figures(tab) == ["0", "1", "0%"]

  tab.click("Bring mine back")
  wait(200ms)
  expect figures(tab) == counts and caption(tab).starts_with("The mosaic is finished.")
  expect tab.is_disabled("Bring mine back")
}

test "a tray that was left in a replay comes back from behind another, paused, with its lens and sun" {
  set_time_limit(20m)
  tab = open_exhibit()
  tab.click("Sun")
  wait(20s)
  look_back(tab, "900")
  tab.click("Stress")
  tab.click("Replay")
  wait(1s)
  tab.click("Fresh clay")
  tab.click("Sun")
  wait(12s)
  tab.click("Sun")
  expect becomes_true(3m, () => is_touring(tab))

  for _ in 0..2 {
    tab.click("Bring mine back")
    wait(1s)
  }

  expect tab.attribute("Stress", "aria-pressed") == "true"
  expect tab.attribute("Sun", "aria-pressed") == "true" and tab.is_visible("Replay")
  expect caption(tab).starts_with("Looking back, at 16.0 of 20.0 seconds.")
}

test "a tray comes back with its tool, and fresh clay comes with the comb" {
  set_time_limit(20m)
  tab = open_exhibit()
  hold(tab, "Dryer", 200.0, 100.0, 4s)
  tab.click("Fresh clay")
  tab.click("Thin")
  wait(200ms)
  for (button, tool) in [("Bring mine back", "Dryer"), ("Fresh clay", "Comb")] {
    tab.click(button)
    wait(200ms)
    expect tab.attribute(tool, "aria-pressed") == "true"
  }
}

test "a right click counts as use, but doesn't end the tour, use the tool or stay held" {
  set_time_limit(20m)
  tab = open_on_tour()
  tab.right_click(css("canvas"))
  wait(1s)
  expect is_touring(tab)

  tab.click("Fresh clay")
  tab.click("Dryer")
  wait(100s)
  tab.right_click(css("canvas"))
  wait(100s)
  expect caption(tab).starts_with("Hold to dry one spot.")
  expect tab.attribute("Look back", "max") == "0"
  wait(21s)
  expect is_touring(tab)
}

test "the arrows, End and Home move Parent plates" {
  set_time_limit(20m)
  tab = open_exhibit()
  tab.click("Families")
  wait(200ms)
  tab.focus("Parent plates")
  for (name, count) in [("right", 19), ("right", 20), ("end", 36), ("home", 2)] {
    tab.press(name)
    wait(200ms)
    expect_parent_plates(tab, count)
  }
}

test "the left arrow looks back by one moment, Home to the wet clay, and End returns to now" {
  set_time_limit(20m)
  tab = open_exhibit()
  tab.click("Sun")
  wait(17s)
  tab.click("Sun")
  wait(10s)
  (latest, counts) = (number(tab.value("Look back")), figures(tab))
  tab.focus("Look back")
  tab.press("left")
  wait(200ms)
  expect number(tab.value("Look back")) == latest - 1 and caption(tab).starts_with("Looking back")
  tab.press("home")
  wait(200ms)
  expect figures(tab) == ["0", "1", "0%"]
  tab.press("end")
  wait(200ms)
  expect is_at_now(tab) and figures(tab) == counts
}

test "no clay dries while the page is hidden, and it then goes on as usual" {
  set_time_limit(20m)
  tab = open_exhibit()
  tab.click("Sun")
  wait(12s)
  before = number(tab.attribute("Look back", "max"))
  tab.hide()
  wait(1m)
  tab.show()
  wait(100ms)
  shown = number(tab.attribute("Look back", "max"))
  expect before <= shown < before + 30
  wait(2s)
  expect number(tab.attribute("Look back", "max")) == shown + 120
}
