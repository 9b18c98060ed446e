// Does something to the clay without any tool, for other tests to begin with.
pub fn touch_now(edit experiment: Experiment, touch: Touch) {
  experiment.return_to_now()
  _ = experiment.history.touch(touch)
}
