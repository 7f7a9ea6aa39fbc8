fn after_exit(fate: Fate, reason: Reason?, was_killed: Bool = false) -> Outcome {
  Outcome.of(:exited(exit_code(fate, was_killed)), reason)
}

test "a play that the daemon didn't stop ends as its watchdog says" {
  endings = Fate.all.map(fate => after_exit(fate, none).ending)
  expect endings == [:finished, :failed, :stopped, :withdrawn]
}

test "a play that overruns has finished, unless its player had failed" {
  endings = Fate.all.map(fate => after_exit(fate, :overrun).ending)
  expect endings == [:finished, :failed, :finished, :finished]
}

test "a play that's stopped for any other reason is stopped early, whatever its player did" {
  reason = each(Reason.objection(:held), :objection(:unsafe_for("rooks")), :slow_disk, :shutdown)
  expect after_exit(each(Fate.all), reason).ending == :stopped
}

test "a kill is passed on, and doesn't change the ending" (fate: Fate, reason: Reason?) {
  clean = after_exit(fate, reason)
  expect not clean.was_killed
  expect after_exit(fate, reason, was_killed: true) == Outcome { ..clean, was_killed: true }
}

test "a watchdog that was killed counts as a kill, but one from before a restart doesn't" {
  expect Outcome.of(:killed(9), none) == Outcome { ending: :stopped, was_killed: true }
  expect Outcome.of(:gone, none) == Outcome { ending: :stopped, was_killed: false }
}
