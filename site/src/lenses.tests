// What the Stress, Memory and Families lenses show and say.
import ./rules/samples { Work }
import ./visits { caption_of, run }
import ./world { with_tray }

test "the stress lens says that clay is about to break until it's finished, and never after" {
  set_time_limit(5m)
  var world = with_tray(samples.worked(each(Work.all), 1))
  world.obey(:look(:stress))
  world.obey(:set_sun(true))
  for _ in 0..80 {
    run(edit world, 1)
    (caption, is_finished) = (caption_of(world), world.current.stage() == :finished)
    expect caption.contains("about to break") == not is_finished
    expect caption.starts_with("Drying is over, and this is the stress that was left.")
      == is_finished
    expect ["blue", "bright", "gray"].all(color => caption.lower_ascii().contains(color))
  }

  expect world.current.stage() == :finished
}
