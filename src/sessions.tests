import ./samples { wide }
import ./syntax { parse_statement }

test "a session's memory is limited, and going back frees it" {
  // With its goal, each savepoint has 5,000 symbols.
  var session = Session(parse_statement(wide(2_500)))
  for _ in 0..49 { session.advance(session.current()) }
  expect session.advance(session.current()) fails :too_many_steps

  session.go_back(48)
  session.advance(session.current())
  expect session.steps() == 49
}

test "hypotheses count toward a session's memory" {
  var session = Session(parse_statement("{wide(2_498)} => q"))
  for _ in 0..99 { session.advance(session.current()) }
  expect session.advance(session.current()) fails :too_many_steps
}
