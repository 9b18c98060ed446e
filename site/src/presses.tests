// Which press holds the tool, and how a press ends. Presses that keep the tour away are in
// idle.tests.
import test_tabs { BrowserTab, css, wait }
import ./hand { Tool }
import ./tabs {
  Pointer, colors_below, contrast, expect_tour_in_two_minutes, figures, look_after, open_exhibit,
  point_at,
}
import ./words

with test_tabs

// The page is hidden and shown again, and no release reaches it.
fn change_tabs(tab: BrowserTab) {
  tab.hide()
  wait(1s)
  tab.show()
}

fn hold_and_change_tabs(tab: BrowserTab) {
  Pointer.mouse.press_tray(tab, 50.0, 130.0)
  wait(1s)
  change_tabs(tab)
}

fn rest_and_cross_tray(tab: BrowserTab) {
  wait(5s)
  for k in 1..=10 {
    wait(1s)
    point_at(tab, 50.0 + F64(k) * 20.0, 130.0)
  }
}

fn has_memory(tab: BrowserTab) -> Bool {
  colors_below(tab, 200.0, 122.0, 30).any(color => color.r >= 70 or color.r >= color.b)
}

// The ways for a press to end with no release reaching the page.
table Ending     | pointer: Pointer {
  mouse_hidden   | :mouse
  finger_hidden  | :finger
  seen_unpressed | :mouse
}

// The tab's own pointer stays down, so its later moves say that it is.
fn Ending.happen(self, tab: BrowserTab, target: Str) {
  if self == :seen_unpressed { tab.fire_event(target, "pointermove") } else { change_tabs(tab) }
}

test "on a phone the tray is turned, the controls fit, and only the first finger combs" {
  set_time_limit(20m)
  (tab, canvas) = (open_exhibit(390, 700), css("canvas"))
  for box in tab.bounding_boxes(css("button")) {
    expect box.x >= 0.0 and box.x + box.width <= 390.0 and box.y + box.height <= 700.0
  }

  tab.finger_down(canvas, 120.0, 60.0)
  tab.finger_down(canvas, 120.0, 330.0, finger: 2)
  tab.finger_move(canvas, 270.0, 330.0, finger: 2)
  tab.finger_move(canvas, 270.0, 60.0)
  tab.finger_up(finger: 2)
  tab.finger_up()
  look_after(tab, 0s)
  expect contrast(List.filled_by(12, k => tab.color_at(canvas, 195.0, 54.0 + F64(k)))) > 30
  expect contrast(List.filled_by(12, k => tab.color_at(canvas, 195.0, 324.0 + F64(k)))) < 15
}

test "a dryer that was held when the page was hidden dries no more clay, and the tour returns" {
  set_time_limit(20m)
  tab = open_exhibit()
  tab.click("Dryer")
  hold_and_change_tabs(tab)

  // The crack that it started runs on for a moment.
  wait(2s)
  dried = (figures(tab), tab.attribute("Look back", "max"))
  rest_and_cross_tray(tab)
  expect (figures(tab), tab.attribute("Look back", "max")) == dried and dried.1 != "0"
  expect_tour_in_two_minutes(tab)
}

test "a comb that was held when the page was hidden leaves nothing in Memory, until a new press" {
  set_time_limit(20m)
  tab = open_exhibit()
  tab.click("Memory")
  hold_and_change_tabs(tab)
  rest_and_cross_tray(tab)
  look_after(tab, 0s)
  expect not has_memory(tab)

  tab.pointer_up()
  Pointer.mouse.drag(tab, from: (250.0, 130.0), to: (100.0, 130.0))
  look_after(tab, 8s)
  expect has_memory(tab)
}

test "a press on the title doesn't keep the tour away once the page has been hidden" {
  set_time_limit(20m)
  tab = open_exhibit()
  tab.hover(css("h1"))
  tab.pointer_down()
  wait(1s)
  change_tabs(tab)
  expect_tour_in_two_minutes(tab)
}

test "however a press ends, no tool changes the clay afterward" {
  set_time_limit(20m)
  (tab, canvas, ending) = (open_exhibit(), css("canvas"), each(Ending.all))
  look_after(tab, 0s)
  untouched = colors_below(tab, 190.0, 90.0, 100)
  for tool in Tool.all {
    tab.click(words.tool_name(tool))
    ending.pointer.press_tray(tab, 250.0, 130.0)
    wait(200ms)
    ending.happen(tab, canvas)
    for x in [190.0, 100.0] {
      ending.pointer.move_on_tray(tab, x, 130.0)
      wait(500ms)
    }

    look_after(tab, 0s)
    expect colors_below(tab, 190.0, 90.0, 100) == untouched
    ending.pointer.let_go(tab)
  }
}

test "however a press ends, and wherever it began, the tour returns two minutes later" {
  set_time_limit(20m)
  (tab, ending) = (open_exhibit(), each(Ending.all))
  tab.click("Families")
  wait(200ms)
  targets = [css("canvas"), css("h1"), css(".parent-plates input")]
  if ending.pointer == :finger {
    for k, target in targets { tab.finger_down(target, 9.0, 9.0, finger: k + 1) }
  } else {
    Pointer.mouse.press(tab, each(targets), 9.0, 9.0)
  }

  wait(1s)
  ending.happen(tab, css("h1"))
  expect_tour_in_two_minutes(tab)
}

test "a new press ends one whose release was missed, and nothing is combed between the two" {
  set_time_limit(20m)
  tab = open_exhibit()
  look_after(tab, 0s)
  untouched = colors_below(tab, 190.0, 90.0, 100)
  Pointer.mouse.press_tray(tab, 250.0, 130.0)
  tab.fire_event(css("canvas"), "pointerdown")
  look_after(tab, 0s)
  expect colors_below(tab, 190.0, 90.0, 100) == untouched
}
