// Committing a proof of a lemma that was assumed.
import tasks
import server/scenarios
import ./harness { cut_power_and_restart, refusal, send, send_all, state, states, with_server }
import ./libraries { assumed_pr, build_on_pr, derive_pr, proved_pr, store_chain }

with scenarios

test "an assumed lemma can be proved once, and its proof's assumptions take its place" {
  with_server(() => {
    build_on_pr()
    expect send("ann", "BASIS ra") == "basis pa standing\nbasis pr standing\nOK"
    derive_pr("ann")
    expect send("ann", "COMMIT pr") == proved_pr
    for request in ["COMMIT pr", "ADD pr p(X) => r(X)"] {
      expect refusal("ann", request) == "name_taken"
    }

    expect send("ann", "SHOW pr") == proved_pr
    expect send("ann", "BASIS pr") == "basis pq standing\nbasis qr standing\nOK"
    expect send("ann", "BASIS ra") == "basis pa standing\nbasis pq standing\nbasis qr standing\nOK"
    expect send("ann", "DEPENDENTS pq") == "dependent pr standing\ndependent ra standing\nOK"
    expect send("ann", "SHOW ra") == "lemma ra r(a)\nproved pr pa\nOK"
    expect send("ann", "FIND r(b)") == "match pr ?X.1 = b\nmatch qr ?X.1 = b\nOK"
  })
}

test "proving an assumed lemma needs its exact statement, no open goal, and standing lemmas" {
  with_server(() => {
    build_on_pr()
    send_all("ann", ["GOAL p(Y) => r(Y)", "APPLY qr", "APPLY pq", "USE 1"])
    expect refusal("ann", "COMMIT pr") == "name_taken"
    send_all("ann", ["GOAL p(X) => r(X)", "APPLY qr", "APPLY pq"])
    expect refusal("ann", "COMMIT pr") == "open_goals"
    send_all("ann", ["USE 1"])

    expect send("ann", "WITHDRAW pr") == "changed 2\nOK"
    expect refusal("ann", "COMMIT pr") == "name_taken"
    expect send("ann", "RESTORE pr") == "changed 2\nOK"

    expect send("ann", "WITHDRAW pq") == "changed 1\nOK"
    expect refusal("ann", "COMMIT pr") == "not_standing"
    expect send("ann", "RESTORE pq") == "changed 1\nOK"

    expect send("ann", "SHOW pr") == assumed_pr
    expect send("ann", "COMMIT pr") == proved_pr
  })
}

test "an assumed statement is compared once unknowns are variables, with its premises in order" {
  with_server(() => {
    send_all("ann", ["ADD same p(V1) => p(V1)", "GOAL p(?x) => p(?x)", "USE 1"])
    expect send("ann", "COMMIT same") == "lemma same p(V1) => p(V1)\nproved\nOK"
    expect send("ann", "BASIS same") == "OK"

    send_all("ann", ["ADD first p, q => p", "GOAL q, p => p", "USE 2"])
    expect refusal("ann", "COMMIT first") == "name_taken"
  })
}

test "a derivation that applied an assumed lemma goes on once that's proved" {
  with_server(() => {
    build_on_pr()
    stated = send("bob", "GOAL p(b) => r(b)")
    send_all("bob", ["APPLY pr"])
    derive_pr("ann")
    send_all("ann", ["COMMIT pr"])

    expect send("bob", "GOALS") == "savepoint 1 p(b) => r(b)\ngoal 1 p(b)\nOK"
    send_all("bob", ["USE 1"])
    expect send("bob", "COMMIT rb") == "lemma rb p(b) => r(b)\nproved pr\nOK"
    expect send("bob", "BACK 0") == stated
  })
}

test "a lemma that was assumed keeps its proof after a power failure, and can be repaired" {
  with_server(() => {
    build_on_pr()
    derive_pr("ann")
    send_all("ann", ["COMMIT pr", "GOAL p(b) => r(b)", "APPLY pr", "USE 1", "COMMIT rb"])

    cut_power_and_restart()
    expect send("bob", "WITHDRAW pq") == "changed 4\nOK"
    expect send("bob", "SHOW pr")
      == "lemma pr p(X) => r(X)\nproved qr pq\nsuspended\nbecause pq\nOK"
    send_all("bob", ["ADD qall q(X)", "GOAL p(X) => r(X)", "APPLY qr", "APPLY qall"])
    expect send("bob", "COMMIT pr") == "lemma pr p(X) => r(X)\nproved qr qall\nOK"
    expect send("bob", "BASIS rb") == "basis qall standing\nbasis qr standing\nOK"
  })
}

test "an assumed lemma can't be proved from itself, or from one that rests on it" {
  with_server(() => {
    store_chain()
    send_all("ann", ["GOAL p", "APPLY {each("a", "b", "c")}"])
    expect send("ann", "COMMIT a") == "ERR name_taken this proof rests on a itself"
    expect send("ann", "BASIS c") == "basis a standing\nOK"

    send_all("ann", ["BACK", "APPLY spare"])
    expect send("ann", "COMMIT a") == "lemma a p\nproved spare\nOK"
  })
}

test "a proof stops being circular once a repair has taken the lemma out from under it" {
  with_server(() => {
    store_chain()
    send_all("ann", ["GOAL p", "APPLY c"])
    expect refusal("ann", "COMMIT a") == "name_taken"
    send_all("bob", ["WITHDRAW a", "GOAL p", "APPLY spare", "COMMIT b", "RESTORE a"])
    expect send("ann", "COMMIT a") == "lemma a p\nproved c\nOK"
  })
}

test "of three assumed lemmas that are proved from each other at once, one stays assumed" {
  with_server(() => {
    send_all("setup", ["ADD a0 p", "ADD a1 p", "ADD a2 p"])
    for i in 0..3 { send_all("client-{i}", ["GOAL p", "APPLY a{(i + 1) % 3}"]) }

    words = simulate(only: [], () => tasks.map_index(3, i => refusal("client-{i}", "COMMIT a{i}")))
    expect words.count(word => word is none) == 2
    expect words.find_where(word => word == "name_taken") is some(loser)
      and [0, 1, 2].all(i => send("ann", "BASIS a{i}") == "basis a{loser} standing\nOK")
  })
}

test "when two sessions prove one assumed lemma at once, the one who is told OK has the proof" {
  with_server(() => {
    send_all("setup", ["ADD a p", "ADD b0 p", "ADD b1 p"])
    for i in 0..2 { send_all("client-{i}", ["GOAL p", "APPLY b{i}"]) }

    words = simulate(only: [], () => tasks.map_index(2, i => refusal("client-{i}", "COMMIT a")))
    expect words.count(word => word == "name_taken") == 1
    expect words.find_where(word => word is none) is some(winner)
      and send("ann", "SHOW a") == "lemma a p\nproved b{winner}\nOK"
  })
}

test "a first proof that races a withdrawal of what it uses is refused, or else is suspended" {
  with_server(() => {
    store_chain()
    for i in 0..2 { send_all("client-{i}", ["GOAL p", "APPLY spare"]) }

    requests = ["COMMIT a", "WITHDRAW spare"]
    replies = simulate(only: [], () => tasks.map_index(2, i => send("client-{i}", requests[i])))
    if replies[0] == "lemma a p\nproved spare\nOK" {
      expect replies[1] == "changed 4\nOK" and states(["a", "c"]) == ["suspended", "suspended"]
    } else {
      expect replies == ["ERR not_standing spare is withdrawn", "changed 1\nOK"]
      expect send("ann", "BASIS c") == "basis a standing\nOK" and state("c") == "standing"
    }
  })
}
