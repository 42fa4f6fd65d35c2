// Withdrawing and restoring lemmas.
import tasks
import server/scenarios { power_loss, set_disk_fault, start, write_bytes }
import ../samples
import ./harness { refusal, send, send_all, state, states, with_server }
import ./libraries { store_two_proofs }

with scenarios

test "a withdrawal suspends what rests on it, and the names stay taken" {
  with_server(() => {
    store_two_proofs()
    expect send("ann", "WITHDRAW pa") == "changed 3\nOK"
    expect send("ann", "WITHDRAW pa") == "changed 0\nOK"
    expect send("ann", "FIND q(a)") == "match pq ?X.1 = a\nOK"
    expect send("ann", "SHOW pa") == "lemma pa p(a)\nassumed\nwithdrawn\nOK"
    expect send("ann", "SHOW qa") == "lemma qa q(a)\nproved pq pa\nsuspended\nbecause pa\nOK"
    for request in ["ADD pa p(b)", "ADD qa q(a)"] { expect refusal("ann", request) == "name_taken" }
    for request in ["WITHDRAW nope", "RESTORE nope"] {
      expect refusal("ann", request) == "no_lemma"
    }
  })
}

test "a lemma stands again only once all that it rests on is restored" {
  with_server(() => {
    store_two_proofs()
    send_all("ann", ["WITHDRAW pa"])
    expect send("ann", "WITHDRAW qa") == "changed 1\nOK"
    expect send("ann", "RESTORE qa") == "changed 1\nOK"
    expect states(["pa", "qa", "ra"]) == ["withdrawn", "suspended", "suspended"]

    send_all("ann", ["WITHDRAW qa"])
    expect send("ann", "RESTORE pa") == "changed 1\nOK"
    expect states(["pa", "qa", "ra"]) == ["standing", "withdrawn", "suspended"]
    expect send("ann", "RESTORE ra") == "changed 0\nOK"
    expect send("ann", "RESTORE qa") == "changed 2\nOK"
  })
}

test "a derivation outlasts a withdrawal, but can't commit or apply what isn't standing" {
  with_server(() => {
    store_two_proofs()
    send_all("bob", ["GOAL r(a)", "APPLY qr", "APPLY qa"])
    send_all("ann", ["WITHDRAW pa"])
    expect send("bob", "GOALS") == "savepoint 2 r(a)\nOK"
    expect send("bob", "COMMIT ra2") == "ERR not_standing qa is suspended"
    expect send("bob", "COMMIT pq") == "ERR not_standing qa is suspended"

    went_back = send("bob", "BACK")
    expect went_back == "savepoint 1 r(a)\ngoal 1 q(a)\nOK"
    expect send("bob", "SEARCH") == "match pq ?X.1 = a\nOK"
    for request in ["APPLY qa", "APPLY qa 7", "APPLY pa"] {
      expect refusal("bob", request) == "not_standing"
    }

    send_all("bob", ["RESTORE pa"])
    expect send("bob", "GOALS") == went_back
    expect send("bob", "APPLY qa") == "unifier\nsavepoint 2 r(a)\nOK"
  })
}

test "COMMIT names the earliest lemma that isn't standing, until it's restored or backed out of" {
  with_server(() => {
    send_all("ann", ["ADD z q => p", "ADD y r => q", "GOAL q, r => p", "APPLY z", "APPLY y"])
    send_all("bob", ["WITHDRAW y", "WITHDRAW z"])
    expect refusal("ann", "COMMIT a") == "open_goals"
    send_all("ann", ["USE 2"])
    expect send("ann", "COMMIT a") == "ERR not_standing z is withdrawn"
    send_all("bob", ["RESTORE z"])
    expect send("ann", "COMMIT a") == "ERR not_standing y is withdrawn"
    send_all("ann", ["BACK 1", "USE 1"])
    expect send("ann", "COMMIT a") == "lemma a q, r => p\nproved z\nOK"
  })
}

test "a withdrawn lemma isn't listed as undecided" {
  with_server(() => {
    (left, right) = samples.doubling_pair(50)
    send_all("ann", ["ADD a eq(X, X)", "WITHDRAW a"])
    expect send("ann", "FIND eq({left}, {right})") == "OK"
  })
}

test "a commit that races two withdrawals is refused, or else is counted and suspended" {
  with_server(() => {
    send_all("client-0", ["ADD a p", "GOAL p", "APPLY a"])
    requests = ["COMMIT b", "WITHDRAW a", "WITHDRAW a"]
    replies = simulate(only: [], () => tasks.map_index(3, i => send("client-{i}", requests[i])))
    if replies[0] == "lemma b p\nproved a\nOK" {
      expect replies[1..].sorted() == ["changed 0\nOK", "changed 2\nOK"]
      expect states(["a", "b"]) == ["withdrawn", "suspended"]
    } else {
      expect replies[0] == "ERR not_standing a is withdrawn"
      expect replies[1..].sorted() == ["changed 0\nOK", "changed 1\nOK"]
      expect states(["a", "b"]) == ["withdrawn", "missing"]
    }
  })
}

test "`changed 0` isn't sent until the withdrawal that it repeats is on disk" {
  with_server(() => {
    send_all("ann", ["ADD a p"])
    set_disk_fault(:slow(5s))
    for client in ["ann", "bob"] {
      expect write_bytes(client, "WITHDRAW a\n", 1s).bytes().is_empty()
    }

    expect write_bytes("bob", "", 20s).bytes() == "changed 0\nOK\n"

    power_loss()
    set_disk_fault(:ok)  // Only now, or a slow sync could end before the power fails.
    start([])
    expect state("a") == "withdrawn"
  })
}
