// What the Stress, Memory and Families lenses show and say.
import test_tabs { BrowserTab, TestColor, becomes_true, css, wait }
import ./rules/samples { Work }
import ./tabs {
  Pointer, areas, caption, color_at, colors_below, contrast, dry_until_finished,
  expect_parent_plates, is_touring, look_after, open_exhibit, point_at,
}
import ./visits { caption_of, run }
import ./world { with_tray }

// The colors of five runs of pixels, each from the top of the tray to the bottom.
fn colors_down_tray(tab: BrowserTab) -> List<TestColor> {
  [44.0, 94.0, 144.0, 194.0, 244.0].flat_map(x => colors_below(tab, x, 4.0, 310))
}

// How many hues cover at least three of 60 places that are spread over the tray.
fn hue_count(tab: BrowserTab) -> Int {
  var counts = Map<(Bool, Bool, Bool), Int>()
  for k in 0..60 {
    color = color_at(tab, 18.0 + F64(k % 10) * 28.0, 18.0 + F64(k / 10) * 28.0)
    is_in_gap = color.r + color.g + color.b < 200
    hue = (color.r > color.g, color.g * 10 > color.b * 8, color.r * 10 > color.g * 17)
    if not is_in_gap { counts.get_or_insert(hue, 0) += 1 }
  }

  counts.count((_, count) => count >= 3)
}

// How far down the tray to go, to be in the middle of a piece.
fn clear_of_cracks(tab: BrowserTab, x: F64) -> F64 {
  for y in 60..140 by 3 {
    if contrast(colors_below(tab, x, F64(y) - 3.0, 12)) < 8 { return F64(y) }
  }

  panic("no piece is 6 mm across")
}

test "the stress lens says that clay is about to break until it's finished, and never after" {
  set_time_limit(5m)
  var world = with_tray(samples.worked(each(Work.all), 1))
  world.obey(:look(:stress))
  world.obey(:set_sun(true))
  for _ in 0..80 {
    run(edit world, 1)
    (caption, is_finished) = (caption_of(world), world.current.stage() == :finished)
    expect caption.contains("about to break") == not is_finished
    expect caption.starts_with("Drying is over, and this is the stress that was left.")
      == is_finished
    expect ["blue", "bright", "gray"].all(color => caption.lower_ascii().contains(color))
  }

  expect world.current.stage() == :finished
}

// On the page.

test "the stress lens is blue on wet clay, and bright on drying clay except by the rim"
    with test_tabs {
  set_time_limit(20m)
  tab = open_exhibit()
  tab.click("Stress")
  look_after(tab, 1s)
  slack = color_at(tab, 144.0, 88.0)
  expect slack.r < 30 and slack.b > 45

  tab.click("Sun")
  look_after(tab, 9s)
  expect color_at(tab, 144.0, 88.0).r > 200 and color_at(tab, 144.0, 174.0).r < 170
  expect caption(tab).starts_with("Blue clay is slack, bright is about to break, and gray is")
}

test "in a finished, shaken tray, strips too narrow for a crack to start in are blue or gray"
    with test_tabs {
  set_time_limit(20m)
  tab = open_exhibit()
  tab.click("Shake")
  Pointer.mouse.press_tray(tab, 144.0, 10.0)
  for k in 0..8 {
    point_at(tab, 144.0, if k % 2 == 0 { 166.0 } else { 10.0 })
    wait(100ms)
  }

  tab.pointer_up()
  dry_until_finished(tab)
  look_after(tab, 0s)
  plain = colors_down_tray(tab)
  tab.click("Stress")
  look_after(tab, 1s)

  // These have a crack within three pixels, or about 1.6 mm, both above and below.
  var narrow = List<TestColor>()
  for k, color in colors_down_tray(tab) {
    sides = [plain[max(k - 3, 0)..k], plain[k + 1..min(k + 4, plain.size)]]
    if sides.all(side => side.any(beside => beside.r < 130)) { narrow.push(color) }
  }

  expect narrow.count(color => color.r > 128 or color.r > color.b + 2) == 0
  expect narrow.count(color => color.r > 90 and color.b < color.r + 10) > 10
  expect caption(tab).starts_with("Drying is over, and this is the stress that was left.")
  expect not caption(tab).contains("about to break")
}

test "the memory lens shows a stroke after its grooves have gone" with test_tabs {
  set_time_limit(20m)
  tab = open_exhibit()
  Pointer.mouse.drag(tab, from: (100.0, 130.0), to: (250.0, 130.0))
  tab.click("Memory")
  look_after(tab, 8s)
  expect colors_below(tab, 200.0, 122.0, 30).any(color => color.r > 140 and color.r > color.b)
  expect colors_below(tab, 200.0, 40.0, 30).all(color => color.r < 70 and color.r < color.b)
}

test "the families are glazed, and pointing at a piece lights it and adds up its parent"
    with test_tabs {
  set_time_limit(20m)
  tab = open_exhibit()
  tab.click("Sun")
  wait(17s)
  tab.click("Sun")
  tab.click("Families")
  look_after(tab, 1s)
  expect caption(tab).starts_with("Each color is one of 18 plates that were once whole.")
  expect hue_count(tab) > 2

  tab.type("Parent plates", "2")
  look_after(tab, 0s)
  expect hue_count(tab) == 2 and tab.texts(css(".parent-plates span")) == ["2"]

  y = clear_of_cracks(tab, 150.0)
  unlit = color_at(tab, 150.0, y)
  point_at(tab, 150.0, y)
  look_after(tab, 0s)
  expect color_at(tab, 150.0, y).b > unlit.b + 40
  expect areas(tab) is [piece, sibling, parent] and piece > 0 and piece + sibling == parent
}

test "Parent plates keeps its value on fresh clay, and in the returning tour" with test_tabs {
  set_time_limit(20m)
  tab = open_exhibit()
  tab.click("Families")
  wait(200ms)
  tab.type("Parent plates", "5")
  tab.click("Fresh clay")
  tab.click("Families")
  wait(200ms)
  expect_parent_plates(tab, 5)

  expect becomes_true(121s, () => is_touring(tab))
  expect becomes_true(90s, () => tab.is_visible("Parent plates"))
  expect_parent_plates(tab, 5)
  expect is_touring(tab) and caption(tab).starts_with("Each color is one of 5 plates")
}
