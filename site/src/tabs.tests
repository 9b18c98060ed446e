// Things that a visitor might do to the page, and see on it, for the page's tests to use.
import test_tabs { BrowserTab, TestColor, becomes_true, css, open_blank_tab, wait }

pub fn open_on_tour(width: Int = 860, height: Int = 460) -> BrowserTab {
  tab = open_blank_tab()
  tab.add_gpu()
  tab.resize(width, height)
  tab.set_frame_rate(10)
  tab.visit("/")
  tab.set_gpu_drawing(false)
  wait(300ms)
  tab
}

// Opens the page, and takes over from the tour with a tray of untouched clay.
pub fn open_exhibit(width: Int = 860, height: Int = 460) -> BrowserTab {
  tab = open_on_tour(width, height)
  tab.click("Fresh clay")
  tab
}

// What the page shows.

pub fn caption(tab: BrowserTab) -> Text { tab.texts(css(".caption"))[0] }

pub fn figures(tab: BrowserTab) -> List<Text> { tab.texts(css(".figures dd")) }

// The areas that the caption gives, in order.
pub fn areas(tab: BrowserTab) -> List<Int> {
  caption(tab).replace(",", "").split(' ').list().filter_map(word => word.to_int())
}

pub fn number(text: Str?) -> Int { text?.to_int() else panic("it's a number") }

pub fn is_at_now(tab: BrowserTab) -> Bool {
  tab.value("Look back") == tab.attribute("Look back", "max")
    and not caption(tab).starts_with("Looking back")
}

pub fn is_touring(tab: BrowserTab) -> Bool { tab.is_visible("Touch the tray to make your own.") }

pub const warning = "Still there? The demo is about to start."

// Leaves the page alone. The tour mustn't be early, or over a second late.
pub fn expect_tour_in_two_minutes(tab: BrowserTab) {
  wait(109s)
  expect caption(tab) != warning and not is_touring(tab)
  wait(2s)
  expect caption(tab) == warning
  wait(9s)
  expect not is_touring(tab)
  wait(1s)
  expect is_touring(tab)
}

pub fn expect_parent_plates(tab: BrowserTab, count: Int) {
  expect tab.value("Parent plates") == "{count}"
  expect tab.texts(css(".parent-plates span")) == ["{count}"]
}

// The picture. Places in the tray are in its millimeters.

// Drawing is slow in a test, so it's only on for the frames that are looked at. `color_at` goes
// on seeing the last of them, but a screenshot is black unless drawing is on.
pub fn draw_for(tab: BrowserTab, time: Duration) {
  tab.set_gpu_drawing(true)
  wait(time)
  tab.set_gpu_drawing(false)
}

pub fn look_after(tab: BrowserTab, time: Duration) {
  wait(time)
  draw_for(tab, 200ms)
}

// The canvas's pixel for a place in the tray. The tray and its margins are 310 mm by 198.
fn pixel_of(tab: BrowserTab, x: F64, y: F64) -> (F64, F64) {
  box = tab.bounding_box(css("canvas"))
  scale = min(box.width / 310.0, box.height / 198.0)
  (box.width / 2.0 + (x - 144.0) * scale, box.height / 2.0 + (y - 88.0) * scale)
}

pub fn color_at(tab: BrowserTab, x: F64, y: F64) -> TestColor {
  (left, top) = pixel_of(tab, x, y)
  tab.color_at(css("canvas"), left, top)
}

// The colors of a run of pixels that goes down from a place in the tray.
pub fn colors_below(tab: BrowserTab, x: F64, y: F64, count: Size) -> List<TestColor> {
  (left, top) = pixel_of(tab, x, y)
  List.filled_by(count, k => tab.color_at(css("canvas"), left, top + F64(k)))
}

// How many times a run of pixels suddenly darkens, as it does at a crack.
pub fn dark_lines(colors: [TestColor]) -> Int {
  var count = 0
  for k in 1..colors.size {
    if colors[k].r < colors[k - 1].r - 25 { count += 1 }
  }

  count
}

pub fn contrast(colors: [TestColor]) -> Int {
  reds = colors.map(color => color.r).sorted()
  reds[reds.size - 1] - reds[0]
}

// What a visitor does.

pub type Pointer = mouse | finger

pub fn Pointer.press(self, tab: BrowserTab, target: Str, x: F64, y: F64) {
  if self == :finger { return tab.finger_down(target, x, y) }
  tab.point_at(target, x, y)
  tab.pointer_down()
}

pub fn Pointer.move(self, tab: BrowserTab, target: Str, x: F64, y: F64) {
  if self == :finger { tab.finger_move(target, x, y) } else { tab.point_at(target, x, y) }
}

pub fn Pointer.let_go(self, tab: BrowserTab) {
  if self == :finger { tab.finger_up() } else { tab.pointer_up() }
}

pub fn Pointer.press_tray(self, tab: BrowserTab, x: F64, y: F64) {
  (left, top) = pixel_of(tab, x, y)
  @press(tab, css("canvas"), left, top)
}

pub fn Pointer.move_on_tray(self, tab: BrowserTab, x: F64, y: F64) {
  (left, top) = pixel_of(tab, x, y)
  @move(tab, css("canvas"), left, top)
}

pub fn Pointer.begin_drag(self, tab: BrowserTab, from: (F64, F64), to: (F64, F64)) {
  @press_tray(tab, from.0, from.1)
  @move_on_tray(tab, to.0, to.1)
}

pub fn Pointer.drag(self, tab: BrowserTab, from: (F64, F64), to: (F64, F64)) {
  @begin_drag(tab, from, to)
  @let_go(tab)
}

pub fn point_at(tab: BrowserTab, x: F64, y: F64) { Pointer.mouse.move_on_tray(tab, x, y) }

pub fn tap_at(tab: BrowserTab, x: F64, y: F64) {
  Pointer.finger.press_tray(tab, x, y)
  Pointer.finger.let_go(tab)
  wait(200ms)
}

pub fn hold(tab: BrowserTab, tool: Str, x: F64, y: F64, time: Duration) {
  tab.click(tool)
  Pointer.mouse.press_tray(tab, x, y)
  wait(time)
  tab.pointer_up()
}

pub fn dry_until_finished(tab: BrowserTab) {
  tab.click("Sun")
  expect becomes_true(90s, () => caption(tab).starts_with("The mosaic is finished."))
  wait(1s)
}

pub fn look_back(tab: BrowserTab, moment: Str) {
  tab.type("Look back", moment)
  wait(200ms)
}
