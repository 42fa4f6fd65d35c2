import ./protocol

test "a step that runs out of time is refused, and can be tried again" {
  var session: Session? = none
  stated = run(edit session, protocol.parse("GOAL p => p"))
  expect tasks.limit_waits(0s, () => run(edit session, protocol.parse("USE 1"))) fails :timed_out
  expect run(edit session, protocol.parse("GOALS")) == stated
  expect run(edit session, protocol.parse("USE 1")) == "unifier\nsavepoint 1 p => p\nOK"
}
