import ./protocol
import ./syntax { parse_statement }

test "a step that runs out of time is refused, and can be tried again" {
  var session: Session? = none
  stated = run(edit session, protocol.parse("GOAL p => p"))
  expect tasks.limit_waits(0s, () => run(edit session, protocol.parse("USE 1"))) fails :timed_out
  expect run(edit session, protocol.parse("GOALS")) == stated
  expect run(edit session, protocol.parse("USE 1")) == "unifier\nsavepoint 1 p => p\nOK"
}

test "SHOW can run out of time only while it traces a suspended lemma" {
  var saved = Library()
  fact = parse_statement("p")
  for name in ["a", "b"] { saved.assume(name, fact) }
  saved.commit("c", Derivation(fact).apply(fact, 0).after.finish(), ["b"])
  _ = saved.set_withdrawn("b", true)
  expect tasks.limit_waits(0s, () => show(saved, "c")) fails :timed_out
  for name in ["a", "b"] {
    expect tasks.limit_waits(0s, () => show(saved, name)).ends_with("OK")
  }
}
