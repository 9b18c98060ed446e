import random
import shading { vec2 }
import ./designs
import ./rules/grid
import ./rules/inspection { cracks_that_have_cut, expect_sound, expect_square_meetings }
import ./rules/samples { Work, are_identical }
import ./rules/tray { ticks_per_second }
import ./visits { bake, caption_of, finish_mosaic, run, run_ticks }
import ./words
import ./rules/plates { PlateId }

fn with_tray(take tray: Tray) -> World { World { ..World(1), current: Experiment(tray) } }

fn with_one_dry_cell() -> World {
  var tray = Tray(1)
  tray.warm(grid.cell_at(vec2(100, 80)), 2)
  with_tray(tray)
}

// Lets time pass with a visitor there, who only moves the pointer so that the tour stays away.
fn World.stay(edit self, seconds: Int) {
  for second in 0..seconds {
    @obey(:point(vec2(F32(second % 2), 0), false))
    run(edit self, 1)
  }
}

fn World.drag(edit self, from: Vec2, to: Vec2) {
  @obey(:point(from, true))
  @obey(:point(to, true))
  @obey(:point(to, false))
}

fn World.grain_at(self, x: F32, y: F32) -> Vec2 {
  @current.shown().slab.clay.grains[grid.cell_at(vec2(x, y))]
}

test "the comb's grooves slump away, and its grain stays" {
  var world = World(1)
  world.drag(vec2(20, 50), vec2(200, 50))
  expect world.current.hand.furrows.size > 80
  run(edit world, 8)
  expect world.current.hand.furrows.is_empty() and world.grain_at(110, 50).x > 0.9
}

test "a hand that hovers, or lands somewhere new, combs nothing on the way" {
  var world = World(1)
  world.obey(:point(vec2(20, 50), false))
  world.obey(:point(vec2(200, 50), false))
  world.obey(:point(vec2(20, 50), true))
  expect world.grain_at(110, 50) == Vec2.zero()
}

test "shaking sways the tray, and lays a grain across the drag" {
  var world = World(1)
  world.obey(:choose(:shake))
  world.drag(vec2(20, 50), vec2(200, 50))
  world.step()
  expect world.current.hand.sway.x > 1 and world.grain_at(250, 150).x < -0.9
}

test "a held tool works on the clay under it" {
  (place, cell) = (vec2(60, 60), grid.cell_at(vec2(60, 60)))
  tool = each(Tool.thicken, Tool.thin, Tool.dryer)
  var world = World(1)
  world.obey(:choose(tool))
  world.obey(:point(place, true))
  run(edit world, 3)
  expect (world.current.history.now.slab.clay.depths[cell] > 8) == (tool == :thicken)
  expect (world.current.history.now.slab.clay.depths[cell] < 2.5) == (tool == :thin)
  expect (world.report().cracks > 0) == (tool == :dryer)
}

test "the clay dries only while the sun is on, and fresh clay starts over" {
  var world = World(1)
  run(edit world, 20)
  expect world.report() == Report {}
  bake(edit world, 15)
  expect world.current.stage() == :set and world.report().pieces > 1
  run(edit world, 40)
  expect world.current.stage() == :finished
  world.obey(:pour)
  expect world.report() == Report { can_bring_back: true }
}

test "thin clay, which dries before it has done cracking, isn't called finished until then" {
  set_time_limit(2m)
  var world = with_tray(samples.worked(:thin, 1))
  finish_mosaic(edit world)
  pieces = world.report().pieces
  run(edit world, 30)
  expect world.report().pieces == pieces
}

test "once any kind of tray is called finished, no crack starts or moves, whatever's done to it" {
  set_time_limit(5m)
  var world = with_tray(samples.worked(each(Work.all), 1))
  finish_mosaic(edit world)
  finished = copy world.current.history.now.paths
  for tool in Tool.all {
    world.obey(:choose(tool))
    world.drag(vec2(20, 50), vec2(200, 120))
    world.obey(:point(vec2(200, 120), true))
    run(edit world, 1)
    expect world.current.history.now.paths.map(path => path.points)
      == finished.map(path => path.points)
  }
}

test "the stress lens says that clay is about to break until it's finished, and never after" {
  set_time_limit(5m)
  var world = with_tray(samples.worked(each(Work.all), 1))
  world.obey(:look(:stress))
  world.obey(:set_sun(true))
  for _ in 0..80 {
    run(edit world, 1)
    (caption, is_finished) = (caption_of(world), world.current.stage() == :finished)
    expect caption.contains("about to break") == not is_finished
    expect caption.starts_with("Drying is over, and this is the stress that was left.")
      == is_finished
    expect ["blue", "bright", "gray"].all(color => caption.lower_ascii().contains(color))
  }

  expect world.current.stage() == :finished
}

test "the tour finishes a mosaic of each design, and then starts again" {
  set_time_limit(5m)
  var world = World(1), finished = 0, was_finished = false
  world.obey(:start_tour)
  for _ in 0..600 {
    run(edit world, 1)
    is_finished = world.current.stage() == :finished
    if is_finished { expect world.report().pieces > 100 }
    if is_finished and not was_finished {
      expect_sound(world.current.history.now)
      expect_square_meetings(world.current.history.now)
    }

    if was_finished and not is_finished { finished += 1 }
    was_finished = is_finished
  }

  expect finished > designs.Design.all.size
}

test "hovering leaves the tour running, and a touch takes over with fresh clay" {
  var world = World(1)
  world.obey(:start_tour)
  run(edit world, 3)
  world.obey(:point(vec2(10, 10), false))
  expect world.is_touring and world.grain_at(144, 110).length() > 0.5
  world.obey(:point(vec2(10, 10), true))
  run(edit world, 20)
  expect world.report() == Report {} and world.grain_at(144, 110) == Vec2.zero()
}

test "choosing a tool during the tour brings wet clay, and combing hard clay is explained" {
  var world = World(1)
  world.obey(:start_tour)
  run(edit world, 20)
  world.obey(:choose(:thin))
  expect world.report() == Report { tool: :thin }

  bake(edit world, 10)
  world.obey(:point(vec2(10, 10), true))
  expect caption_of(world).starts_with("This clay has hardened.")
}

test "combing clay that has set is explained, even while a mound is still wet" {
  var world = World(1)
  experiment.touch_now(edit world.current, :heap(vec2(240, 130), 30, 5))
  bake(edit world, 7)
  world.obey(:set_sun(false))
  world.obey(:point(vec2(20, 50), true))
  world.obey(:point(vec2(200, 50), true))
  expect world.current.stage() == :wet and world.grain_at(110, 50) == Vec2.zero()
  expect caption_of(world).contains("has hardened")
}

test "a press is called in vain just when it leaves the clay under it as it was" {
  set_time_limit(5m)
  tool = each(Tool.comb, Tool.thicken, Tool.thin)
  var patchy = World(1), rng = random.new(1), in_vain = 0
  patchy.obey(:choose(:dryer))
  for _ in 0..12 {
    patchy.obey(:point(samples.anywhere(edit rng), true))
    run(edit patchy, 2)
  }

  patchy.obey(:leave)
  patchy.obey(:choose(tool))
  for _ in 0..100 {
    place = samples.anywhere(edit rng)
    var world = copy patchy
    world.obey(:point(place - vec2(9, 0), true))
    world.obey(:point(place, true))
    world.step()
    (before, after, cell) = (
      patchy.current.history.now.slab.clay,
      world.current.history.now.slab.clay,
      grid.cell_at(place),
    )
    is_same =
      before.grains[cell] == after.grains[cell] and before.depths[cell] == after.depths[cell]
    expect caption_of(world).contains("has hardened") == is_same
    if is_same { in_vain += 1 }
  }

  expect 20 < in_vain < 80
}

test "a crack that can't pay for its first stride isn't counted" {
  var world = with_one_dry_cell()
  run(edit world, 1)
  expect world.current.history.now.paths.map(path => path.points.size) == [1, 1]
  expect world.report().cracks == 0
}

test "all through a drying, the figures count the cracks that have cut clay, and the plates in it" {
  set_time_limit(5m)
  var world = with_tray(samples.worked(each(Work.scribbled, Work.combed), each(0..3)))
  world.obey(:set_sun(true))
  for _ in 0..75 {
    run(edit world, 1)
    expect world.report().cracks == cracks_that_have_cut(world.current.history.now).size
    expect world.report().pieces == Set.of(world.current.history.now.plates.owners).size
  }
}

test "a visitor who does anything at any time still ends up with a mosaic" {
  set_time_limit(5m)
  seed = each(0..4)
  var world = World(seed), rng = random.new(seed)
  for _ in 0..300 {
    place = samples.anywhere(edit rng, beyond: 0.1)
    world.obey(:point(place, rng.chance(0.8)))
    if rng.chance(0.1) { world.obey(:choose(Tool.all[rng.below(Tool.all.size)])) }
    if rng.chance(0.02) { world.obey(:set_sun(rng.chance(0.4))) }
    run_ticks(edit world, rng.below(30))
  }

  bake(edit world, 70)
  expect world.current.stage() == :finished and world.report().pieces > 40
  expect_sound(world.current.history.now)
  expect_square_meetings(world.current.history.now)
}

type Move =
  | fresh_clay
  | demo
  | bring_back
  | choose(Tool)
  | look(Lens)
  | set_families(FamilyCount)
  | set_sun(Bool)
  | look_back(u8)
  | replay
  | go_to_parent
  | comb
  | crack
  | wait
  | walk_away

// `crack` is a quick way to get cracks, even in the tour's tray. Most of the clay stays wet.
// `walk_away` skips to the tour's return.
fn World.make(edit self, move: Move) {
  match move {
    :fresh_clay => @obey(:pour)
    :demo => @obey(:start_tour)
    :bring_back => @obey(:bring_back)
    :choose(tool) => @obey(:choose(tool))
    :look(lens) => @obey(:look(lens))
    :set_families(count) => @obey(:set_families(count))
    :set_sun(is_on) => @obey(:set_sun(is_on))
    :look_back(moment) => @obey(:look_back(moment % 12))
    :replay => @obey(:replay)
    :go_to_parent => @obey(:go_to_parent)
    :comb => {
      @drag(vec2(20, 20), vec2(60, 30))
      @obey(:leave)
    }
    :crack => {
      experiment.touch_now(edit @current, :blow(grid.size / 2, 20, 0.8))
      run_ticks(edit self, 10)
    }
    :wait => run_ticks(edit self, 10)
    :walk_away if @is_touring or @current.is_replaying => {}
    :walk_away => {
      while not @idle.is_up() { @idle.tick() }
      @step()
    }
  }
}

fn is_worked(before: World, after: World) -> Bool {
  before.current.history.now.slab.clay.grains != after.current.history.now.slab.clay.grains
}

// Whether all that's drawn or said of two worlds' trays is the same.
fn look_alike(one: World, other: World) -> Bool {
  one.current.history.now.paths == other.current.history.now.paths
    and one.current.history.now.slab.stress.stored == other.current.history.now.slab.stress.stored
    and one.current.history.now.tick == other.current.history.now.tick
    and are_identical(one.current.shown(), other.current.shown())
    and one.current.pin == other.current.pin
    and (one.current.hand, one.current.sunlight, one.current.lenses)
      == (other.current.hand, other.current.sunlight, other.current.lenses)
    and one.report() == Report { ..other.report(), can_bring_back: one.report().can_bring_back }
}

// Makes these moves on a cracked tray, beside a plain list of the trays that should be waiting.
fn expect_trays_to_wait(moves: [Move]) {
  var world = World(1), waiting = List<World>(), is_tours = false
  world.make(:crack)
  for move in moves {
    (before, was_touring) = (copy world, world.report().is_touring)
    world.make(move)
    var leaving = List<World>()
    if not is_tours and before.current.history.now.crack_count() > 0 {
      var left = copy before
      if left.current.is_replaying { left.obey(:pause) }
      expect not left.current.is_replaying
      leaving.push(left)
    }

    match move {
      :fresh_clay | :demo => {
        expect world.report().cracks == 0
        if not leaving.is_empty() { waiting = leaving }
        is_tours = move == :demo
      }
      :walk_away if not was_touring and not before.current.is_replaying => {
        expect world.report().is_touring and world.report().cracks == 0
        (waiting, is_tours) = (leaving + waiting, true)
        waiting.truncate(2)
      }
      :bring_back if not waiting.is_empty() => {
        expect look_alike(world, waiting.remove(0))
        (waiting, is_tours) = (waiting + leaving, false)
      }
      :choose(_) | :comb if was_touring => is_tours = false
      :comb if is_worked(before, world) => is_tours = false
      :crack | :wait if not was_touring and is_worked(before, world) => is_tours = false
      else => {}
    }

    expect world.report().can_bring_back == not waiting.is_empty()
  }

  for left in waiting {
    world.obey(:bring_back)
    expect look_alike(world, left)
  }
}

test "whatever a visitor does, the trays that should be waiting come back in turn" (
  moves: List<Move>,
) {
  set_time_limit(5m)
  expect_trays_to_wait(moves)
}

// Random moves seldom get as far as two trays that are waiting.
test "with two trays waiting, any three changes of tray leave the right ones, in order" {
  set_time_limit(5m)
  var moves: List<Move> = [:fresh_clay, :crack, :walk_away]
  for _ in 0..3 {
    moves += match each(0..4) {
      0 => [:comb, :crack]
      1 => [:fresh_clay]
      2 => [:bring_back]
      else => [:walk_away]
    }
  }

  expect_trays_to_wait(moves)
}

test "a tray that was away in the middle of drying finishes crack for crack as if left alone" {
  set_time_limit(2m)
  var alone = combed(1)
  bake(edit alone, 20)

  var away = copy alone
  away.obey(each(Command.pour, Command.start_tour))
  run(edit away, 60)
  away.obey(:bring_back)
  expect away.report() == alone.report() and away.report().is_sunny and away.current.stage() == :set
  for _ in 0..55 {
    run(edit alone, 1)
    run(edit away, 1)
    expect look_alike(away, alone)
  }

  expect away.current.stage() == :finished
}

test "two mosaics change places, and fresh clay keeps only the one that it replaces" {
  set_time_limit(2m)
  var world = World(1)
  finish_mosaic(edit world)
  first = copy world
  world.obey(:pour)
  world.obey(:pour)
  finish_mosaic(edit world)
  second = copy world
  expect not look_alike(first, second)

  world.obey(:bring_back)
  expect look_alike(world, first)
  world.obey(:bring_back)
  expect look_alike(world, second)
  world.obey(:pour)
  world.obey(:bring_back)
  expect look_alike(world, second) and not world.report().can_bring_back
}

test "the tour's tray doesn't displace a visitor's, even after the tour was stopped" {
  set_time_limit(2m)
  var world = World(1)
  finish_mosaic(edit world)
  mine = copy world
  world.obey(:start_tour)
  run(edit world, each(25, 125))
  world.obey(:look(:stress))
  run(edit world, 1)
  expect world.report().cracks > 0 and not world.report().is_touring

  world.obey(:pour)
  world.obey(:bring_back)
  expect look_alike(world, mine) and not world.report().can_bring_back
}

// Stops the tour some seconds into a design, after a mosaic of the visitor's has been set aside.
fn on_tours_tray(seconds: Int) -> World {
  var world = World(1)
  world.make(:crack)
  world.obey(:start_tour)
  run(edit world, seconds)
  world.obey(:look(:memory))
  world
}

fn World.use_tool(edit self, tool: Tool) {
  @obey(:choose(tool))
  @obey(:point(vec2(20, 50), true))
  @obey(:point(vec2(200, 50), true))
  run(edit self, 1)
  @obey(:leave)
}

// Whether the tray on the table, once it has cracks, comes back after fresh clay.
fn World.would_be_kept(take self) -> Bool {
  bake(edit self, 14)
  left = copy self
  expect left.report().cracks > 0
  @obey(:pour)
  @obey(:bring_back)
  look_alike(self, left)
}

test "the tour's tray becomes the visitor's once any tool of theirs has changed its clay" {
  set_time_limit(2m)
  var world = on_tours_tray(0)
  world.use_tool(each(Tool.all))
  expect world.would_be_kept()
}

test "the sun, or a tool that finds nothing to change, leaves the tray the tour's" {
  set_time_limit(2m)
  expect not on_tours_tray(0).would_be_kept()

  // By now the clay has set, so that only the dryer still changes it.
  tool = each(Tool.all)
  var world = on_tours_tray(20)
  world.use_tool(tool)
  expect world.would_be_kept() == (tool == :dryer)
}

test "a tray whose only crack has no length isn't set aside" {
  var world = with_one_dry_cell()
  run(edit world, 1)
  expect world.current.history.now.paths.size == 2
  world.obey(:pour)
  expect not world.report().can_bring_back
}

test "a dryer that was being held when its tray was set aside doesn't come back blowing" {
  var world = World(1)
  world.obey(:choose(:dryer))
  world.obey(:point(vec2(60, 60), true))
  run(edit world, 3)
  dryness = copy world.current.history.now.slab.clay.dryness
  world.obey(:pour)
  world.obey(:leave)
  world.obey(:bring_back)
  run(edit world, 1)
  expect world.current.history.now.slab.clay.dryness == dryness
}

fn combed(seed: Int) -> World {
  var world = World(seed)
  for y in 1..8 { world.drag(vec2(10, F32(y) * 22), vec2(280, F32(y) * 20)) }
  world.obey(:leave)
  world
}

fn World.look_back_to(edit self, seconds: Int) { @obey(:look_back(seconds * ticks_per_second)) }

fn World.figures(self) -> (Int, Int, Int) {
  (@report().cracks, @report().pieces, @report().percent_spent)
}

test "a finished tray looks at 12 seconds as it did then, and is wet at the left end" {
  set_time_limit(2m)
  var world = combed(1)
  bake(edit world, 12)
  noted = copy world
  finish_mosaic(edit world)
  world.look_back_to(12)
  expect are_identical(world.current.shown(), noted.current.shown())
    and world.figures() == noted.figures()
  expect world.report().cracks > 0 and caption_of(world).starts_with("Looking back, at 12.0 of 4")

  world.look_back_to(0)
  expect world.current.shown().slab.clay == combed(1).current.shown().slab.clay
    and world.figures() == (0, 1, 0)
}

test "every lens gives the moment, calls only now finished, and mentions Replay once it is" {
  set_time_limit(2m)
  var world = World(1)
  world.obey(:choose(:dryer))
  finish_mosaic(edit world)
  world.obey(:set_sun(false))
  latest = world.report().latest
  for lens in Lens.all {
    world.obey(:look(lens))
    expect caption_of(world).contains("Replay") and not caption_of(world).contains("Looking back")
    for moment in [0, 744, latest - 1] {
      world.obey(:look_back(moment))
      world.obey(:point(vec2(-5, -5), true))
      expect caption_of(world).starts_with("Looking back, at ")
      for word in ["finished", "is over", "Hold", "Drag", "Dry it", "Choose", "hardened"] {
        expect not caption_of(world).contains(word)
      }
    }

    world.obey(:look_back(latest))
  }

  expect words.caption(Report { moment: 744, latest: 2838 })
    .starts_with("Looking back, at 12.4 of 47.3 seconds.")
}

test "only time in which clay dried or cracked is counted, and a later stroke shows only later" {
  set_time_limit(5m)
  var world = World(1)
  world.drag(vec2(10, 50), vec2(280, 50))
  bake(edit world, 3)
  world.obey(:set_sun(false))
  world.obey(each(Command.look_back(60), Command.replay))
  expect not world.report().can_look_back and not world.report().is_looking_back()

  world.stay(300)
  world.drag(vec2(200, 10), vec2(200, 170))
  finish_mosaic(edit world)
  latest = world.report().latest
  world.stay(600)
  expect world.report().latest == latest and 45 < latest / ticks_per_second < 55
  for seconds in [2, 4] {
    world.look_back_to(seconds)
    expect world.grain_at(100, 50).x > 0.9 and (world.grain_at(200, 130).x < -0.9) == (seconds == 4)
  }
}

test "a press on the past does nothing, and after a replay the tray finishes as if left alone" {
  set_time_limit(2m)
  var alone = combed(1)
  alone.obey(:choose(:dryer))
  bake(edit alone, 20)

  var world = copy alone
  world.look_back_to(12)
  seen = copy world
  world.obey(:point(vec2(100, 80), true))
  run(edit world, 60)
  expect are_identical(world.current.shown(), seen.current.shown())
    and world.report() == seen.report()
  expect are_identical(world.current.history.now, alone.current.history.now)

  // The press isn't always over by the time that the replay is.
  if each(true, false) { world.obey(:point(vec2(100, 80), false)) }
  world.obey(:replay)
  run(edit world, 7)
  expect world.report().is_replaying and world.report().moment == 19 * ticks_per_second
  run(edit world, 1)
  expect world.report() == alone.report() and not world.report().is_replaying
  finish_mosaic(edit world)
  finish_mosaic(edit alone)
  expect are_identical(world.current.history.now, alone.current.history.now)
}

test "a replay starts over from now, and is paused by its button or the slider but not by a lens" {
  var world = World(1)
  bake(edit world, 12)
  world.obey(:replay)
  expect world.report().moment == 0
  world.obey(:look(:stress))
  run(edit world, 1)
  world.obey(each(Command.pause, Command.look_back(60)))
  run(edit world, 1)
  expect world.report().moment == 60 and not world.report().is_replaying
}

test "a tray that was dried by hand, and worked after it cracked, shows twenty moments as they were" {
  set_time_limit(2m)
  var world = World(1), rng = random.new(1), seen = List<(Size, Tray)>()
  for turn in 0..20 {
    if turn == 6 {
      expect world.report().cracks > 0
      before = copy world.current.shown().slab.clay
      world.obey(:choose(:thicken))
      world.obey(:point(vec2(240, 130), true))
      run(edit world, 1)
      world.obey(:choose(:comb))
      world.drag(vec2(200, 20), vec2(260, 160))
      expect world.current.shown().slab.clay.depths != before.depths
      expect world.current.shown().slab.clay.grains != before.grains
    }

    world.obey(:choose(:dryer))
    for _ in 0..40 + rng.below(60) {
      world.obey(:point(vec2(30 + F32(turn) * 11, 88 + F32(rng.normal()) * 20), true))
      world.step()
    }

    seen.push((world.report().latest, world.current.shown()))
    world.step()
  }

  rng.shuffle(edit seen)
  for (moment, tray) in seen {
    world.obey(:look_back(moment))
    expect world.report().is_looking_back() and are_identical(world.current.shown(), tray)
  }
}

test "a tray that's set aside while no crack shows comes back with its past and pin, paused" {
  set_time_limit(2m)
  var world = World(1)
  finish_mosaic(edit world)
  world.obey(:look(:families))
  world.tap(vec2(100, 80))
  whole = copy world
  world.obey(each(Command.look_back(0), Command.replay))
  world.obey(:pour)
  expect world.report() == Report { can_bring_back: true } and world.current.pin is none

  world.obey(:bring_back)
  run(edit world, 1)
  expect world.report().moment == 0 and world.figures() == (0, 1, 0)
  for command in [Command.look_back(whole.report().latest), :choose(:comb), :set_sun(true)] {
    world.look_back_to(0)
    world.obey(command)
    expect are_identical(world.current.shown(), whole.current.shown())
      and world.report() == whole.report()
  }
}

test "looking back stops the tour and keeps its tray, which is still the tour's" {
  set_time_limit(2m)
  var world = World(1)
  finish_mosaic(edit world)
  mine = copy world
  world.obey(:start_tour)
  run(edit world, 25)
  tours = copy world.current.history.now
  world.obey(each(Command.look_back(60), Command.replay))
  world.drag(vec2(20, 50), vec2(200, 50))
  run(edit world, 1)
  expect not world.report().is_touring and world.report().is_looking_back()
  expect are_identical(world.current.history.now, tours)

  world.obey(:pour)
  world.obey(:bring_back)
  expect look_alike(world, mine)

  world.obey(:start_tour)
  world.obey(:look(:memory))
  world.use_tool(:comb)
  expect world.would_be_kept()
}

fn World.tap(edit self, place: Vec2) {
  @obey(:point(place, true))
  @obey(:point(place, false))
  @obey(:leave)
}

test "only a new press pins, in Families, on a finished tray or on the past" {
  set_time_limit(2m)
  (here, there) = (vec2(100, 80), vec2(200, 120))
  var world = World(1)
  world.obey(:look(:families))
  bake(edit world, 20)
  world.tap(here)
  expect world.current.pin is none

  if each(true, false) { run(edit world, 35) } else { world.look_back_to(19) }
  world.drag(here, there)
  expect world.current.shown_pin() == here
  expect world.current.chosen_piece() == world.current.shown().plates.owners[grid.cell_at(here)]
  world.tap(there)
  expect world.current.shown_pin() == there

  world.obey(:look(:clay))
  world.tap(here)
  hidden = world.report()
  world.obey(:go_to_parent)
  expect world.current.shown_pin() is none
    and world.current.chosen_piece() is none
    and world.report() == hidden
  world.obey(:look(:families))
  expect world.current.shown_pin() == there
  world.tap(vec2(-3, 80))
  expect world.current.pin is none and world.report().kin is none
}

test "Its parent goes up through a piece's ancestors to the whole tray, and Replay comes back down" {
  set_time_limit(5m)
  var world = combed(each(0..2))
  finish_mosaic(edit world)
  world.obey(:look(:families))
  place = each(vec2(100, 80), vec2(288, 0))
  world.tap(place)
  plates = copy world.current.shown().plates
  var lit: List<PlateId> = [plates.owners[grid.cell_at(place)]]
  while world.report().kin is some(kin) {
    expect caption_of(world).contains("their parent's {kin.parent.with_commas()} mm²")
    if world.current.is_looking_back() { world.obey(:replay) }
    world.obey(:go_to_parent)
    (child, found) = (lit[lit.size - 1], world.current.chosen_piece() else panic("it's pinned"))
    expect found != child and plates.came_from(child, found) and not world.report().is_replaying

    // A tick later the child is there, along with any ancestor that was passed over.
    var next = copy world
    next.obey(:look_back(world.report().moment + 1))
    expect next.current.chosen_piece() is some(piece) and plates.came_from(piece, child)
    lit.push(found)
  }

  expect lit.size > 4 and caption_of(world).ends_with("the whole tray, all 50,688 mm² of it.")
  world.obey(:replay)
  var divided: List<PlateId> = [0]
  while world.report().is_replaying {
    world.step()
    if world.current.chosen_piece() is some(piece) and not divided.has(piece) {
      divided.push(piece)
    }
  }

  expect divided == lit.reversed()
}

// Leaves the exhibit alone until the tour starts, and returns how many whole seconds that took.
fn World.seconds_until_tour(edit self) -> Int {
  for tick in 0..600 * ticks_per_second {
    @step()
    if @report().is_touring { return tick / ticks_per_second }
  }

  panic("the tour never came back")
}

test "the tour returns after two minutes, and pours away a tray that has no crack" {
  var world = World(1)
  world.drag(vec2(20, 20), vec2(200, 20))
  expect world.seconds_until_tour() == 120
  expect world.grain_at(110, 20) == Vec2.zero() and not world.report().can_bring_back
}

test "any command starts the two minutes afresh, but not a pointer that's only resting" {
  set_time_limit(2m)
  resting = Command.point(vec2(20, 50), false)
  var left = World(1)
  left.make(:crack)
  left.obey(resting)
  run(edit left, 100)
  for command in [
    Command.point(vec2(21, 50), false), :leave, :choose(:comb), :set_sun(false), :look(:clay),
    :set_families(5), :look_back(1), :replay, :pause, :go_to_parent, :pour, :bring_back,
  ] {
    var world = copy left
    world.obey(command)
    expect world.seconds_until_tour() == 120
  }

  var untouched = copy left
  left.obey(resting)
  expect left.seconds_until_tour() == untouched.seconds_until_tour()
}

test "a press keeps the tour away for as long as it's held, even on the past" {
  set_time_limit(2m)
  var world = World(1)
  if each(true, false) {
    bake(edit world, 12)
    world.look_back_to(5)
  }

  world.obey(:point(vec2(100, 80), true))
  for _ in 0..300 {
    run(edit world, 1)
    expect not world.report().is_touring and not world.report().is_tour_near
  }

  world.obey(each(Command.point(vec2(100, 80), false), Command.leave))
  expect world.seconds_until_tour() == 120
}

test "the tour waits two minutes after the drying, and the mosaic can be had back much later" {
  set_time_limit(5m)
  var world = combed(1)
  bake(edit world, 160)
  expect world.current.stage() == :finished and not world.report().is_touring
  mine = copy world
  expect 160 + world.seconds_until_tour() == 120 + mine.report().latest / ticks_per_second

  run(edit world, 600)
  world.obey(:bring_back)
  expect world.current.shown().paths == mine.current.shown().paths and mine.report().is_tour_near
  expect world.report() == Report { ..mine.report(), is_tour_near: false }
  expect world.report().is_sunny and world.seconds_until_tour() == 120
}

test "cracks that run on after the sun is off keep the tour away too" {
  set_time_limit(2m)
  var world = with_tray(samples.worked(:thin, 1))
  bake(edit world, 12)
  world.obey(:set_sun(false))
  var watched = copy world, last_move = 0
  for tick in 1..60 * ticks_per_second {
    spent = watched.current.shown().slab.stress.spent
    watched.step()
    if watched.current.shown().slab.stress.spent != spent { last_move = tick }
  }

  expect last_move > 2 * ticks_per_second
  expect world.seconds_until_tour() == (last_move + ticks_until_tour) / ticks_per_second
}

test "a paused look back gives way to the tour, comes back, and finishes as if left alone" {
  set_time_limit(2m)
  var alone = combed(1)
  bake(edit alone, 20)

  var world = copy alone
  world.look_back_to(16)
  world.obey(:look(:families))
  world.tap(vec2(100, 80))
  expect world.seconds_until_tour() == 120
  run(edit world, 30)
  world.obey(:bring_back)
  expect caption_of(world).starts_with("Looking back, at 16.0 of 20.0 seconds.")
  expect world.report().lens == :families and world.current.shown_pin() == vec2(100, 80)

  world.obey(:replay)
  run(edit world, 4 + 40)
  run(edit alone, 40)
  expect world.current.stage() == :finished
    and are_identical(world.current.shown(), alone.current.shown())
}

test "the tour returns two minutes after a replay ends" {
  set_time_limit(2m)
  var world = combed(1)
  finish_mosaic(edit world)
  length = world.report().latest
  world.obey(:replay)
  expect world.seconds_until_tour() == (length + ticks_until_tour) / ticks_per_second
}

test "the returning tour leaves the tray that's set aside in front, unless it replaces another" {
  set_time_limit(2m)
  var world = World(1)
  world.make(:crack)
  var expected = copy world.current.shown().paths
  world.obey(:pour)
  if each(true, false) {
    world.make(:crack)
    run(edit world, 30)
    expected = world.current.shown().paths
  }

  // The second time, it replaces a cracked tray of its own.
  _ = world.seconds_until_tour()
  run(edit world, 25)
  world.obey(:set_sun(false))
  expect world.report().cracks > 0
  _ = world.seconds_until_tour()
  world.obey(:bring_back)
  expect world.current.shown().paths == expected
}

test "the tour is never cut short, and one that was stopped returns with its next design" {
  set_time_limit(5m)
  var world = World(1), finished = 0
  world.obey(:start_tour)
  while finished < 8 {
    (number, lens) = (world.tray_number, world.current.lens)
    world.step()
    expect world.idle.ticks == 0
    if world.tray_number != number {
      // Each design ends on its families.
      expect lens == :families
      finished += 1
    }
  }

  world.obey(:look(:memory))
  var asked = copy world
  expect not world.report().is_sunny and world.seconds_until_tour() == 120
  expect world.report().lens == :clay and not world.report().can_bring_back

  asked.obey(:start_tour)
  run(edit asked, 20)
  run(edit world, 20)
  expect world.tour.shown == 10
    and world.current.shown().slab.clay.grains == asked.current.shown().slab.clay.grains
}

test "the warning is the whole caption for just the last ten seconds, in any lens and on the past" {
  set_time_limit(2m)
  var left = World(1)
  left.make(:crack)
  run(edit left, 30)
  if each(true, false) { left.obey(:look_back(1)) }
  for lens in Lens.all {
    var world = copy left
    world.obey(:look(lens))
    usual = caption_of(world)
    run_ticks(edit world, ticks_until_tour - 600)
    expect caption_of(world) == usual
    for _ in 0..600 {
      world.step()
      expect caption_of(world) == "Still there? The demo is about to start."
    }

    world.step()
    expect world.report().is_touring and not world.report().is_tour_near
  }
}

test "a tray that has waited into the warning cracks as it did before the tour could return" {
  set_time_limit(2m)
  var world = combed(1)
  run(edit world, 115)
  expect world.report().is_tour_near
  finish_mosaic(edit world)
  expect world.figures() == (698, 388, 73)
    and world.current.shown().slab.stress.spent == 9_007_723_016
}

fn World.leave_for_tour(edit self) { _ = @seconds_until_tour() }

// A pinned mosaic, then fresh clay that the dryer has only just cracked, and then the tour. This
// returns the exhibit, and the two trays as they were left.
fn with_two_trays_left() -> (World, World, World) {
  var world = combed(1)
  finish_mosaic(edit world)
  world.obey(:look(:families))
  world.tap(vec2(100, 80))
  mosaic = copy world
  world.obey(:pour)
  world.obey(:choose(:dryer))
  world.obey(:point(vec2(60, 60), true))
  while world.report().cracks == 0 { world.step() }
  world.obey(:leave)
  run(edit world, 60)
  barely_cracked = copy world
  world.leave_for_tour()
  (world, mosaic, barely_cracked)
}

// Presses "Bring mine back" once for each of these trays.
fn World.expect_back(edit self, trays: [World]) {
  for left in trays {
    expect @report().can_bring_back
    @obey(:bring_back)
    expect @current.shown().paths == left.current.shown().paths
      and @current.shown_pin() == left.current.shown_pin()
    expect @report() == Report { ..left.report(), can_bring_back: @report().can_bring_back }
  }
}

test "a mosaic that was set aside waits behind the tray that the returning tour replaces" {
  set_time_limit(2m)
  (left, mosaic, barely_cracked) = with_two_trays_left()
  var world = copy left
  world.expect_back([barely_cracked, mosaic])
  expect world.current.lens == :families
    and world.current.shown_pin() == vec2(100, 80)
    and world.current.is_sunny
  world.expect_back([barely_cracked])
}

test "both trays outlast ten minutes of the tour, and its return over a tray with no crack" {
  set_time_limit(5m)
  (left, mosaic, barely_cracked) = with_two_trays_left()
  var world = copy left
  run(edit world, 600)
  world.tap(vec2(100, 80))
  world.drag(vec2(20, 50), vec2(200, 50))
  world.leave_for_tour()
  world.expect_back([barely_cracked, mosaic])
}

test "a third tray joins the back, goes in front if the tour returns, and is alone after fresh clay" {
  set_time_limit(5m)
  (left, first, second) = with_two_trays_left()
  var world = copy left
  world.tap(vec2(100, 80))
  finish_mosaic(edit world)
  third = copy world
  world.expect_back([second, first, third])

  world = copy third
  world.leave_for_tour()
  world.expect_back([third, second, third])

  for command in [Command.pour, :start_tour] {
    world = copy third
    world.obey(command)
    world.expect_back([third])
    expect not world.report().can_bring_back
  }
}
