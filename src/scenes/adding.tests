// Storing a lemma with ADD.
import tasks
import server/scenarios
import ./harness { cut_power_and_restart, refusal, send, with_server }

with scenarios

test "lemmas are shared, can't be replaced, and survive a power failure" {
  with_server(() => {
    expect send("ann", "ADD le_step le(X,Y)=>le(X,s(Y))") == "OK"
    expect refusal("bob", "ADD le_step p") == "name_taken"
    expect refusal("bob", "ADD vague p(?x)") == "has_unknowns"

    cut_power_and_restart()
    expect send("cy", "SHOW le_step") == "lemma le_step le(X, Y) => le(X, s(Y))\nassumed\nOK"
    expect refusal("cy", "SHOW vague") == "no_lemma"
  })
}

test "a lemma can't have an unknown in any of its terms" {
  with_server(() => {
    for statement in ["q(?x) => u", "p, q(a, s(?X.1)) => u", "?x, p => u", "p => u(X, ?x)", "?x"] {
      expect refusal("ann", "ADD c {statement}") == "has_unknowns"
    }

    expect refusal("ann", "SHOW c") == "no_lemma"
  })
}

test "when clients store lemmas of one name at once, the one who is told OK has it" {
  with_server(() => {
    replies = simulate(only: [], () => tasks.map_index(3, i => send("client-{i}", "ADD a p({i})")))
    expect replies.count(reply => reply.starts_with("ERR name_taken")) == 2
    expect replies.find("OK") is some(winner)
      and send("ann", "SHOW a") == "lemma a p({winner})\nassumed\nOK"
  })
}
