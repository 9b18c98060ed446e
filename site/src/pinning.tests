// The pin, and "Its parent".
import shading { vec2 }
import test_tabs { TestColor, wait }
import ./rules/grid
import ./tabs {
  areas, color_at, colors_below, dry_until_finished, is_at_now, look_after, open_exhibit, point_at,
  tap_at,
}
import ./visits { bake, caption_of, combed, drag, finish_mosaic, look_back_to, run, tap }
import ./world { World }

fn is_pin_red(color: TestColor) -> Bool { color.r > 190 and color.g < 90 }

test "only a new press pins, in Families, on a finished tray or on the past" {
  set_time_limit(2m)
  (here, there) = (vec2(100, 80), vec2(200, 120))
  var world = World(1)
  world.obey(:look(:families))
  bake(edit world, 20)
  tap(edit world, here)
  expect world.current.pin is none

  if each(true, false) { run(edit world, 35) } else { look_back_to(edit world, 19) }
  drag(edit world, here, there)
  expect world.current.shown_pin() == here
  expect world.current.chosen_piece() == world.current.shown().plates.owners[grid.cell_at(here)]
  tap(edit world, there)
  expect world.current.shown_pin() == there

  world.obey(:look(:clay))
  tap(edit world, here)
  hidden = world.report()
  world.obey(:go_to_parent)
  expect world.current.shown_pin() is none
    and world.current.chosen_piece() is none
    and world.report() == hidden
  world.obey(:look(:families))
  expect world.current.shown_pin() == there
  tap(edit world, vec2(-3, 80))
  expect world.current.pin is none and world.report().kin is none
}

test "Its parent goes up through a piece's ancestors to the whole tray, and Replay comes back down" {
  set_time_limit(5m)
  var world = combed(each(0..2))
  finish_mosaic(edit world)
  world.obey(:look(:families))
  place = each(vec2(100, 80), vec2(288, 0))
  tap(edit world, place)
  plates = copy world.current.shown().plates
  var lit: List<PlateId> = [plates.owners[grid.cell_at(place)]]
  while world.report().kin is some(kin) {
    expect caption_of(world).contains("their parent's {kin.parent.with_commas()} mm²")
    if world.current.is_looking_back() { world.obey(:replay) }
    world.obey(:go_to_parent)
    (child, found) = (lit[lit.size - 1], world.current.chosen_piece() else panic("it's pinned"))
    expect found != child and plates.came_from(child, found) and not world.report().is_replaying

    // A tick later the child is there, along with any ancestor that was passed over.
    var next = copy world
    next.obey(:look_back(world.report().moment + 1))
    expect next.current.chosen_piece() is some(piece) and plates.came_from(piece, child)
    lit.push(found)
  }

  expect lit.size > 4 and caption_of(world).ends_with("the whole tray, all 50,688 mm² of it.")
  world.obey(:replay)
  var divided: List<PlateId> = [0]
  while world.report().is_replaying {
    world.step()
    if world.current.chosen_piece() is some(piece) and not divided.has(piece) {
      divided.push(piece)
    }
  }

  expect divided == lit.reversed()
}

// On the page.

test "a tapped piece stays marked and lit, and Its parent leads up to the whole tray"
    with test_tabs {
  set_time_limit(20m)
  tab = open_exhibit()
  dry_until_finished(tab)
  tab.click("Families")
  look_after(tab, 1s)
  expect tab.is_disabled("Its parent")

  // These start clear of the pin's mark.
  unlit = colors_below(tab, 150.0, 85.0, 20)
  point_at(tab, 150.0, 80.0)
  look_after(tab, 0s)
  pointed = colors_below(tab, 150.0, 85.0, 20)
  tap_at(tab, 150.0, 80.0)
  point_at(tab, 20.0, 20.0)
  look_after(tab, 0s)
  expect colors_below(tab, 150.0, 85.0, 20) == pointed and pointed != unlit
  expect colors_below(tab, 150.0, 76.0, 16).any(is_pin_red)

  tapped = areas(tab)
  var presses = 0
  while not tab.is_disabled("Its parent") {
    (parent, moment) = (areas(tab)[2], tab.value("Look back").to_int() else 0)
    tab.click("Its parent")
    wait(200ms)
    expect areas(tab)[0] == parent and (tab.value("Look back").to_int() else moment) < moment
    presses += 1
  }

  expect presses > 4 and areas(tab) == [50_688]
  look_after(tab, 0s)
  expect color_at(tab, 250.0, 150.0).r > 150

  tab.click("Clay")
  look_after(tab, 1s)
  expect not colors_below(tab, 150.0, 76.0, 16).any(is_pin_red)
  tab.click("Families")
  tab.click("Replay")
  wait(40s)
  expect areas(tab) == tapped and is_at_now(tab)
}
