// Setting a tray aside and bringing it back: which trays are kept, how they come back, and in what
// order.
import shading { vec2 }
import test_tabs { BrowserTab, TestColor, becomes_true, wait }
import ./experiment { Lens }
import ./families { FamilyCount }
import ./hand { Tool }
import ./rules/samples { are_identical }
import ./tabs {
  Pointer, caption, colors_below, dry_until_finished, figures, hold, is_touring, look_after,
  look_back, open_exhibit, open_on_tour,
}
import ./visits {
  bake, combed, crack, drag, figures_of, finish_mosaic, look_back_to, run, run_ticks,
  seconds_until_tour, tap, with_one_dry_cell,
}
import ./world { Command, Report, World, skip_to_tour }

// Whether all that's drawn or said of two worlds' trays is the same.
fn look_alike(one: World, other: World) -> Bool {
  one.current.history.now.paths == other.current.history.now.paths
    and one.current.history.now.slab.stress.stored == other.current.history.now.slab.stress.stored
    and one.current.history.now.tick == other.current.history.now.tick
    and are_identical(one.current.shown(), other.current.shown())
    and one.current.pin == other.current.pin
    and (one.current.hand, one.current.sunlight, one.current.lenses)
      == (other.current.hand, other.current.sunlight, other.current.lenses)
    and one.report() == Report { ..other.report(), can_bring_back: one.report().can_bring_back }
}

type Move =
  | fresh_clay
  | demo
  | bring_back
  | choose(Tool)
  | look(Lens)
  | set_families(FamilyCount)
  | set_sun(Bool)
  | look_back(u8)
  | replay
  | go_to_parent
  | comb
  | crack
  | wait
  | walk_away

fn World.make(edit self, move: Move) {
  match move {
    :fresh_clay => @obey(:pour)
    :demo => @obey(:start_tour)
    :bring_back => @obey(:bring_back)
    :choose(tool) => @obey(:choose(tool))
    :look(lens) => @obey(:look(lens))
    :set_families(count) => @obey(:set_families(count))
    :set_sun(is_on) => @obey(:set_sun(is_on))
    :look_back(moment) => @obey(:look_back(moment % 12))
    :replay => @obey(:replay)
    :go_to_parent => @obey(:go_to_parent)
    :comb => {
      drag(edit self, vec2(20, 20), vec2(60, 30))
      @obey(:leave)
    }
    :crack => crack(edit self)
    :wait => run_ticks(edit self, 10)
    :walk_away if @report().is_touring or @current.is_replaying => {}
    :walk_away => skip_to_tour(edit self)
  }
}

fn is_worked(before: World, after: World) -> Bool {
  before.current.history.now.slab.clay.grains != after.current.history.now.slab.clay.grains
}

// Makes these moves on a cracked tray, beside a plain list of the trays that should be waiting.
fn expect_trays_to_wait(moves: [Move]) {
  var world = World(1), waiting = List<World>(), is_tours = false
  crack(edit world)
  for move in moves {
    (before, was_touring) = (copy world, world.report().is_touring)
    world.make(move)
    var leaving = List<World>()
    if not is_tours and before.current.history.now.crack_count() > 0 {
      var left = copy before
      if left.current.is_replaying { left.obey(:pause) }
      expect not left.current.is_replaying
      leaving.push(left)
    }

    match move {
      :fresh_clay | :demo => {
        expect world.report().cracks == 0
        if not leaving.is_empty() { waiting = leaving }
        is_tours = move == :demo
      }
      :walk_away if not was_touring and not before.current.is_replaying => {
        expect world.report().is_touring and world.report().cracks == 0
        (waiting, is_tours) = (leaving + waiting, true)
        waiting.truncate(2)
      }
      :bring_back if not waiting.is_empty() => {
        expect look_alike(world, waiting.remove(0))
        (waiting, is_tours) = (waiting + leaving, false)
      }
      :choose(_) | :comb if was_touring => is_tours = false
      :comb if is_worked(before, world) => is_tours = false
      :crack | :wait if not was_touring and is_worked(before, world) => is_tours = false
      else => {}
    }

    expect world.report().can_bring_back == not waiting.is_empty()
  }

  for left in waiting {
    world.obey(:bring_back)
    expect look_alike(world, left)
  }
}

fn World.leave_for_tour(edit self) { _ = seconds_until_tour(edit self) }

// A pinned mosaic, then fresh clay that the dryer has only just cracked, and then the tour. This
// returns the exhibit, and the two trays as they were left.
fn with_two_trays_left() -> (World, World, World) {
  var world = combed(1)
  finish_mosaic(edit world)
  world.obey(:look(:families))
  tap(edit world, vec2(100, 80))
  mosaic = copy world
  world.obey(:pour)
  world.obey(:choose(:dryer))
  world.obey(:point(vec2(60, 60), true))
  while world.report().cracks == 0 { world.step() }
  world.obey(:leave)
  run(edit world, 60)
  barely_cracked = copy world
  world.leave_for_tour()
  (world, mosaic, barely_cracked)
}

// Presses "Bring mine back" once for each of these trays.
fn World.expect_back(edit self, trays: [World]) {
  for left in trays {
    expect @report().can_bring_back
    @obey(:bring_back)
    expect @current.shown().paths == left.current.shown().paths
      and @current.shown_pin() == left.current.shown_pin()
    expect @report() == Report { ..left.report(), can_bring_back: @report().can_bring_back }
  }
}

// Stops the tour some seconds into a design, after a mosaic of the visitor's has been set aside.
fn on_tours_tray(seconds: Int) -> World {
  var world = World(1)
  crack(edit world)
  world.obey(:start_tour)
  run(edit world, seconds)
  world.obey(:look(:memory))
  world
}

fn World.use_tool(edit self, tool: Tool) {
  @obey(:choose(tool))
  @obey(:point(vec2(20, 50), true))
  @obey(:point(vec2(200, 50), true))
  run(edit self, 1)
  @obey(:leave)
}

// Whether the tray on the table, once it has cracks, comes back after fresh clay.
fn World.would_be_kept(take self) -> Bool {
  bake(edit self, 14)
  left = copy self
  expect left.report().cracks > 0
  @obey(:pour)
  @obey(:bring_back)
  look_alike(self, left)
}

// Lets the tour go on until it has poured its next tray.
fn watch_one_design(tab: BrowserTab) {
  expect becomes_true(60s, () => figures(tab)[0] != "0")
  expect becomes_true(120s, () => figures(tab)[0] == "0")
}

// Which trays are kept.

test "a tray whose only crack has no length isn't set aside" {
  var world = with_one_dry_cell()
  run(edit world, 1)
  expect world.current.history.now.paths.size == 2
  world.obey(:pour)
  expect not world.report().can_bring_back
}

test "the tour's tray doesn't displace a visitor's, even after the tour was stopped" {
  set_time_limit(2m)
  var world = World(1)
  finish_mosaic(edit world)
  mine = copy world
  world.obey(:start_tour)
  run(edit world, each(25, 125))
  world.obey(:look(:stress))
  run(edit world, 1)
  expect world.report().cracks > 0 and not world.report().is_touring

  world.obey(:pour)
  world.obey(:bring_back)
  expect look_alike(world, mine) and not world.report().can_bring_back
}

test "the tour's tray becomes the visitor's once any tool of theirs has changed its clay" {
  set_time_limit(2m)
  var world = on_tours_tray(0)
  world.use_tool(each(Tool.all))
  expect world.would_be_kept()
}

test "the sun, or a tool that finds nothing to change, leaves the tray the tour's" {
  set_time_limit(2m)
  expect not on_tours_tray(0).would_be_kept()

  // By now the clay has set, so that only the dryer still changes it.
  tool = each(Tool.all)
  var world = on_tours_tray(20)
  world.use_tool(tool)
  expect world.would_be_kept() == (tool == :dryer)
}

test "looking back stops the tour and keeps its tray, which is still the tour's" {
  set_time_limit(2m)
  var world = World(1)
  finish_mosaic(edit world)
  mine = copy world
  world.obey(:start_tour)
  run(edit world, 25)
  tours = copy world.current.history.now
  world.obey(each(Command.look_back(60), Command.replay))
  drag(edit world, vec2(20, 50), vec2(200, 50))
  run(edit world, 1)
  expect not world.report().is_touring and world.report().is_looking_back()
  expect are_identical(world.current.history.now, tours)

  world.obey(:pour)
  world.obey(:bring_back)
  expect look_alike(world, mine)

  world.obey(:start_tour)
  world.obey(:look(:memory))
  world.use_tool(:comb)
  expect world.would_be_kept()
}

// A tray comes back as it was left.

test "a tray that was away in the middle of drying finishes crack for crack as if left alone" {
  set_time_limit(2m)
  var alone = combed(1)
  bake(edit alone, 20)

  var away = copy alone
  away.obey(each(Command.pour, Command.start_tour))
  run(edit away, 60)
  away.obey(:bring_back)
  expect away.report() == alone.report() and away.report().is_sunny and away.current.stage() == :set
  for _ in 0..55 {
    run(edit alone, 1)
    run(edit away, 1)
    expect look_alike(away, alone)
  }

  expect away.current.stage() == :finished
}

test "a tray that's set aside while no crack shows comes back with its past and pin, paused" {
  set_time_limit(2m)
  var world = World(1)
  finish_mosaic(edit world)
  world.obey(:look(:families))
  tap(edit world, vec2(100, 80))
  whole = copy world
  world.obey(each(Command.look_back(0), Command.replay))
  world.obey(:pour)
  expect world.report() == Report { can_bring_back: true } and world.current.pin is none

  world.obey(:bring_back)
  run(edit world, 1)
  expect world.report().moment == 0 and figures_of(world) == (0, 1, 0)
  for command in [Command.look_back(whole.report().latest), :choose(:comb), :set_sun(true)] {
    look_back_to(edit world, 0)
    world.obey(command)
    expect are_identical(world.current.shown(), whole.current.shown())
      and world.report() == whole.report()
  }
}

test "a dryer that was being held when its tray was set aside doesn't come back blowing" {
  var world = World(1)
  world.obey(:choose(:dryer))
  world.obey(:point(vec2(60, 60), true))
  run(edit world, 3)
  dryness = copy world.current.history.now.slab.clay.dryness
  world.obey(:pour)
  world.obey(:leave)
  world.obey(:bring_back)
  run(edit world, 1)
  expect world.current.history.now.slab.clay.dryness == dryness
}

// The order of the trays that wait.

test "whatever a visitor does, the trays that should be waiting come back in turn" (
  moves: List<Move>,
) {
  set_time_limit(5m)
  expect_trays_to_wait(moves)
}

// Random moves seldom get as far as two trays that are waiting.
test "with two trays waiting, any three changes of tray leave the right ones, in order" {
  set_time_limit(5m)
  var moves: List<Move> = [:fresh_clay, :crack, :walk_away]
  for _ in 0..3 {
    moves += match each(0..4) {
      0 => [:comb, :crack]
      1 => [:fresh_clay]
      2 => [:bring_back]
      else => [:walk_away]
    }
  }

  expect_trays_to_wait(moves)
}

test "two mosaics change places, and fresh clay keeps only the one that it replaces" {
  set_time_limit(2m)
  var world = World(1)
  finish_mosaic(edit world)
  first = copy world
  world.obey(:pour)
  world.obey(:pour)
  finish_mosaic(edit world)
  second = copy world
  expect not look_alike(first, second)

  world.obey(:bring_back)
  expect look_alike(world, first)
  world.obey(:bring_back)
  expect look_alike(world, second)
  world.obey(:pour)
  world.obey(:bring_back)
  expect look_alike(world, second) and not world.report().can_bring_back
}

test "the returning tour leaves the tray that's set aside in front, unless it replaces another" {
  set_time_limit(2m)
  var world = World(1)
  crack(edit world)
  var expected = copy world.current.shown().paths
  world.obey(:pour)
  if each(true, false) {
    crack(edit world)
    run(edit world, 30)
    expected = world.current.shown().paths
  }

  // The second time, it replaces a cracked tray of its own.
  world.leave_for_tour()
  run(edit world, 25)
  world.obey(:set_sun(false))
  expect world.report().cracks > 0
  world.leave_for_tour()
  world.obey(:bring_back)
  expect world.current.shown().paths == expected
}

test "a mosaic that was set aside waits behind the tray that the returning tour replaces" {
  set_time_limit(2m)
  (left, mosaic, barely_cracked) = with_two_trays_left()
  var world = copy left
  world.expect_back([barely_cracked, mosaic])
  expect world.current.lens == :families
    and world.current.shown_pin() == vec2(100, 80)
    and world.current.is_sunny
  world.expect_back([barely_cracked])
}

test "both trays outlast ten minutes of the tour, and its return over a tray with no crack" {
  set_time_limit(5m)
  (left, mosaic, barely_cracked) = with_two_trays_left()
  var world = copy left
  run(edit world, 600)
  tap(edit world, vec2(100, 80))
  drag(edit world, vec2(20, 50), vec2(200, 50))
  world.leave_for_tour()
  world.expect_back([barely_cracked, mosaic])
}

test "a third tray joins the back, goes in front if the tour returns, and is alone after fresh clay" {
  set_time_limit(5m)
  (left, first, second) = with_two_trays_left()
  var world = copy left
  tap(edit world, vec2(100, 80))
  finish_mosaic(edit world)
  third = copy world
  world.expect_back([second, first, third])

  world = copy third
  world.leave_for_tour()
  world.expect_back([third, second, third])

  for command in [Command.pour, :start_tour] {
    world = copy third
    world.obey(command)
    world.expect_back([third])
    expect not world.report().can_bring_back
  }
}

// On the page.

test "there's nothing to bring back until a visitor's cracked tray is replaced, or after a reload"
    with test_tabs {
  set_time_limit(20m)
  tab = open_on_tour()
  expect tab.is_disabled("Bring mine back")
  tab.click("Next design")
  wait(200ms)
  expect tab.is_disabled("Bring mine back")
  watch_one_design(tab)
  expect tab.is_disabled("Bring mine back")

  hold(tab, "Comb", 50.0, 50.0, 200ms)
  Pointer.mouse.drag(tab, from: (50.0, 50.0), to: (250.0, 130.0))
  tab.click("Fresh clay")
  wait(200ms)
  expect tab.is_disabled("Bring mine back")

  hold(tab, "Dryer", 200.0, 100.0, 4s)
  tab.click("Fresh clay")
  wait(200ms)
  expect not tab.is_disabled("Bring mine back")
  tab.reload()
  wait(300ms)
  expect tab.is_disabled("Bring mine back")
}

test "Bring mine back pours away a stroke that hasn't been dried, and is then disabled"
    with test_tabs {
  set_time_limit(20m)
  tab = open_exhibit()
  dry_until_finished(tab)
  counts = figures(tab)
  tab.click("Fresh clay")
  Pointer.mouse.drag(tab, from: (50.0, 130.0), to: (250.0, 130.0))
  wait(200ms)
  expect figures(tab) == ["0", "1", "0%"]

  tab.click("Bring mine back")
  wait(200ms)
  expect figures(tab) == counts and caption(tab).starts_with("The mosaic is finished.")
  expect tab.is_disabled("Bring mine back")
}

test "a mosaic comes back as it was left, after two designs of the tour" with test_tabs {
  set_time_limit(80m)
  tab = open_exhibit()
  dry_until_finished(tab)
  tab.click("Families")
  wait(200ms)
  tab.type("Parent plates", "7")
  look_after(tab, 1s)
  (picture, counts) = (colors_below(tab, 144.0, 4.0, 310), figures(tab))

  tab.click("Watch a demo")
  wait(200ms)
  for _ in 0..2 { watch_one_design(tab) }
  tab.click("Bring mine back")
  look_after(tab, 0s)
  expect colors_below(tab, 144.0, 4.0, 310) == picture
  expect tab.value("Parent plates") == "7" and figures(tab) == counts
  expect tab.is_disabled("Bring mine back")
    and not tab.is_visible("Touch the tray to make your own.")
}

test "a tray comes back with its tool, and fresh clay comes with the comb" with test_tabs {
  set_time_limit(20m)
  tab = open_exhibit()
  hold(tab, "Dryer", 200.0, 100.0, 4s)
  tab.click("Fresh clay")
  tab.click("Thin")
  wait(200ms)
  for (button, tool) in [("Bring mine back", "Dryer"), ("Fresh clay", "Comb")] {
    tab.click(button)
    wait(200ms)
    expect tab.attribute(tool, "aria-pressed") == "true"
  }
}

test "when two cracked trays change places, each is drawn with its own cracks, lens and slider"
    with test_tabs {
  set_time_limit(20m)
  tab = open_exhibit()
  var left = List<(List<TestColor>, List<Text>, Text)>()
  for (x, count) in [(190.0, "3"), (210.0, "9")] {
    tab.click("Fresh clay")
    hold(tab, "Dryer", x, 100.0, 6s)
    tab.click("Families")
    wait(200ms)
    tab.type("Parent plates", count)
    look_after(tab, 6s)
    left.push((colors_below(tab, 200.0, 75.0, 90), figures(tab), count))
  }

  expect left[0].0 != left[1].0
  for seen in left {
    tab.click("Bring mine back")
    look_after(tab, 0s)
    expect (colors_below(tab, 200.0, 75.0, 90), figures(tab), tab.value("Parent plates")) == seen
  }
}

test "a tray that was left in a replay comes back from behind another, paused, with its lens and sun"
    with test_tabs {
  set_time_limit(20m)
  tab = open_exhibit()
  tab.click("Sun")
  wait(20s)
  look_back(tab, "900")
  tab.click("Stress")
  tab.click("Replay")
  wait(1s)
  tab.click("Fresh clay")
  tab.click("Sun")
  wait(12s)
  tab.click("Sun")
  expect becomes_true(3m, () => is_touring(tab))

  for _ in 0..2 {
    tab.click("Bring mine back")
    wait(1s)
  }

  expect tab.attribute("Stress", "aria-pressed") == "true"
  expect tab.attribute("Sun", "aria-pressed") == "true" and tab.is_visible("Replay")
  expect caption(tab).starts_with("Looking back, at 16.0 of 20.0 seconds.")
}
