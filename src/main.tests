// These tests run the real main on a simulated network, disk and clock.
import random
import runtime
import tasks
import server/scenarios {
  checkpoint, close, power_loss, send_sigterm, set_disk_fault, start, wait, write_bytes,
}
import ./model { Attempt, Command, Model }
import ./random_commands
import ./samples
import ./scenes/harness {
  cut_power_and_restart, refusal, send, send_all, state, states, wait_for_slow_saves, with_server,
}
import ./scenes/libraries {
  add_order_lemmas, assumed_pr, build_on_pr, derive_le_step, derive_pr, le_step, proved_pr,
  store_chain, store_two_proofs,
}

with scenarios

// ## Connections

test "a line that isn't a command closes the connection, and the lines after it aren't run" {
  with_server(() => {
    reply = write_bytes("stranger", "HELLO\nADD a p\n", 1s)
    expect reply.bytes() == "ERR unknown there's no such command\n"
    expect reply.is_closed()
    expect refusal("ann", "SHOW a") == "no_lemma"
  })
}

test "a syntax error says where it is, and leaves the connection open" {
  with_server(() => {
    expect send("ann", "ADD a p(x,)") == "ERR syntax column 11: expected a name"
    expect send("ann", "\r\nadd a p(x)\r") == "OK"
  })
}

// Otherwise a missing comma would store a lemma's first premise as a fact, for good.
test "a request with anything left over isn't run" {
  with_server(() => {
    send_all("ann", ["GOAL p => p", "USE 1"])
    for request in ["ADD a p q => r", "COMMIT a b", "BACK 0 1", "FIND p TO a", "FIND p FROM a b"] {
      expect refusal("ann", request) == "syntax"
    }

    expect send("ann", "COMMIT a") == "lemma a p => p\nproved\nOK"
  })
}

test "a line may have 512 KiB, and a longer one closes the connection" {
  with_server(() => {
    expect send("ann", "ADD a p".pad_end(512 * 1024)) == "OK"
    reply = write_bytes("ann", "ADD b p".pad_end(512 * 1024 + 1) + "\n", 10s)
    expect reply.bytes().starts_with("ERR too_long ") and reply.is_closed()
    expect refusal("bob", "SHOW b") == "no_lemma"
  })
}

test "a session ends with its connection, or after 8 hours of silence" {
  with_server(() => {
    stated = send("ann", "GOAL p")
    send_all("bob", ["GOAL q"])
    close("bob")
    expect refusal("bob", "GOALS") == "no_session"

    wait(7h + 50m, jumps: 10)
    expect send("ann", "GOALS") == stated
    wait(8h + 10m, jumps: 10)
    expect write_bytes("ann", "", 1s).is_closed()
  })
}

test "a reply doesn't wait for the requests that were sent after it" {
  with_server(() => {
    send_all("ann", ["GOAL p => p", "USE 1"])
    set_disk_fault(:slow(5s))
    expect send("ann", "ADD a q\nCOMMIT b\nADD c r") == "OK"
    expect write_bytes("ann", "", 10s).bytes() == "lemma b p => p\nproved\nOK\n"
    expect write_bytes("ann", "", 10s).bytes() == "OK\n"
  })
}

test "a shutdown doesn't wait for an idle client" {
  with_server(() => {
    expect send("ann", "ADD a p") == "OK"
    since = checkpoint()
    send_sigterm()
    expect since.exit_codes() == [0]
    expect checkpoint().at - since.at < 1000
  })
}

// ## Storing lemmas

test "lemmas are shared, can't be replaced, and survive a power failure" {
  with_server(() => {
    expect send("ann", "ADD le_step le(X,Y)=>le(X,s(Y))") == "OK"
    expect refusal("bob", "ADD le_step p") == "name_taken"
    expect refusal("bob", "ADD vague p(?x)") == "has_unknowns"

    cut_power_and_restart()
    expect send("cy", "SHOW le_step") == "lemma le_step le(X, Y) => le(X, s(Y))\nassumed\nOK"
    expect refusal("cy", "SHOW vague") == "no_lemma"
  })
}

test "a lemma can't have an unknown in any of its terms" {
  with_server(() => {
    for statement in ["q(?x) => u", "p, q(a, s(?X.1)) => u", "?x, p => u", "p => u(X, ?x)", "?x"] {
      expect refusal("ann", "ADD c {statement}") == "has_unknowns"
    }

    expect refusal("ann", "SHOW c") == "no_lemma"
  })
}

test "when clients store lemmas of one name at once, the one who is told OK has it" {
  with_server(() => {
    replies = simulate(only: [], () => tasks.map_index(3, i => send("client-{i}", "ADD a p({i})")))
    expect replies.count(reply => reply.starts_with("ERR name_taken")) == 2
    expect replies.find("OK") is some(winner)
      and send("ann", "SHOW a") == "lemma a p({winner})\nassumed\nOK"
  })
}

const no_room = "ERR not_saved the server has no room"

test "a lemma that can't be saved isn't there for later requests" {
  with_server(() => {
    set_disk_fault(:full)
    expect send("ann", "ADD a p") == no_room
    expect refusal("ann", "SHOW a") == "no_lemma"

    set_disk_fault(:ok)
    expect send("ann", "ADD a p") == "OK"
  })
}

test "a lemma whose sync failed may be on disk, so it isn't said to be unsaved" {
  with_server(() => {
    set_disk_fault(:error)
    expect refusal("ann", "ADD a p") == "maybe_saved"
  })
}

test "whatever fails during a save, earlier lemmas are kept, and the reply tells the truth" {
  with_server(() => {
    expect send("ann", "ADD a q(X) => p(X)") == "OK"
    reply = simulate(() => send("ann", "ADD b r"))
    wait_for_slow_saves()
    cut_power_and_restart()

    expect send("bob", "SHOW a") == "lemma a q(X) => p(X)\nassumed\nOK"
    expect send("bob", "FIND p(0)") == "match a ?X.1 = 0\nOK"
    was_saved = refusal("bob", "SHOW b") is none
    expect if was_saved { not reply.starts_with("ERR not_saved") } else { reply != "OK" }
  })
}

// ## Searching

test "FIND lists the lemmas that fit, with their substitutions" {
  with_server(() => {
    expect send("ann", "ADD le_zero le(0, X)\nADD le_refl le(X, X)") == "OK\nOK"
    expect send("bob", "FIND le(?n, s(?n))") == "match le_zero ?n = 0; ?X.1 = s(0)\nOK"
    expect send("bob", "FIND le(0, 0)") == "match le_refl ?X.1 = 0\nmatch le_zero ?X.1 = 0\nOK"
    expect send("bob", "FIND le(0, 0) from le_zero") == "match le_zero ?X.1 = 0\nOK"
    expect send("bob", "FIND le(1, 0)") == "OK"
  })
}

test "a search keeps a lemma's variables apart from the goal's unknowns" {
  with_server(() => {
    expect send("ann", "ADD a p(X)") == "OK"
    expect send("ann", "FIND p(s(?X.1))") == "match a ?X.2 = s(?X.1)\nOK"
    send_all("ann", ["GOAL p(s(?X.1))"])
    expect send("ann", "SEARCH") == "match a ?X.2 = s(?X.1)\nOK"
  })
}

test "a long list stops at the name that the next page starts from, which sees newer lemmas" {
  with_server(() => {
    large = "f(a" + ", a".repeat(2_999) + ")"
    send_all("ann", ["ADD a p(X)", "ADD b p(X)", "ADD c p(X)", "GOAL p({large})"])
    request = each("FIND p({large})", "SEARCH")
    bindings = "?X.1 = {large}"
    expect send("ann", request) == "match a {bindings}\nmatch b {bindings}\nmore c\nOK"
    expect send("bob", "ADD d p(X)") == "OK"
    expect send("ann", "{request} FROM c") == "match c {bindings}\nmatch d {bindings}\nOK"
  })
}

test "a lemma that's too large to try is listed as undecided, and hides no other" {
  with_server(() => {
    (left, right) = samples.doubling_pair(50)
    send_all("ann", ["ADD a eq(X, X)", "ADD b eq(X, Y)"])
    stated = send("ann", "GOAL eq({left}, {right})")
    expect send("ann", "SEARCH") == "undecided a\nmatch b ?X.1 = {left}; ?Y.1 = {right}\nOK"
    expect refusal("ann", "APPLY a") == "too_large"
    expect send("ann", "GOALS") == stated
  })
}

// This runs many times, with a crash, a power loss or a bad disk at each write and sync in turn.
test "whatever fails, a lemma and its place in the index are saved together" {
  with_server(() => {
    reply = simulate(() => send("ann", "ADD a p(0)"))
    wait_for_slow_saves()  // Otherwise one could end between the two reads.
    was_saved = refusal("bob", "SHOW a") is none
    expect was_saved or reply != "OK"
    expect send("bob", "FIND p(0)") == if was_saved { "match a\nOK" } else { "OK" }
  })
}

// ## Sessions

test "a session searches, applies, and backs out of a dead end" {
  with_server(() => {
    add_order_lemmas()
    stated = send("ann", "GOAL le(A, B) => le(A, s(B))")
    expect stated == "savepoint 0 le(A, B) => le(A, s(B))\ngoal 1 le(A, s(B))\nOK"
    expect send("ann", "SEARCH") == "match le_trans ?X.1 = A; ?Z.1 = s(B)\nOK"

    split = "savepoint 1 le(A, B) => le(A, s(B))\ngoal 1 le(A, ?Y.1)\ngoal 2 le(?Y.1, s(B))\nOK"
    expect send("ann", "APPLY le_trans") == "unifier ?X.1 = A; ?Z.1 = s(B)\n{split}"
    expect send("ann", "SEARCH 2 FROM le_t") == "match le_trans ?X.2 = ?Y.1; ?Z.2 = s(B)\nOK"
    expect send("ann", "APPLY le_succ").ends_with("\ngoal 1 le(s(A), s(B))\nOK")
    expect send("ann", "BACK") == split

    expect send("ann", "APPLY le_succ 2").ends_with("\ngoal 1 le(A, B)\nOK")
    expect send("ann", "USE 1") == "unifier\nsavepoint 3 le(A, B) => le(A, s(B))\nOK"
    expect send("ann", "BACK 0") == stated
    expect refusal("ann", "BACK") == "no_savepoint"
  })
}

test "a goal that the server shows can be sent back, even after the largest generation" {
  with_server(() => {
    send_all("ann", ["ADD a q(X, Y) => p(X)", "GOAL p(f(?Y.1, ?Y.4294967295))"])
    shown = send("ann", "APPLY a").lines()[2].trim_prefix("goal 1 ")
    expect send("bob", "GOAL {shown}") == "savepoint 0 {shown}\ngoal 1 {shown}\nOK"
  })
}

test "USE closes the goal that it's given, with the hypothesis that it's given" {
  with_server(() => {
    send_all("ann", ["ADD b q, r => t", "GOAL r, q => t", "APPLY b"])
    expect send("ann", "USE 1 2") == "unifier\nsavepoint 2 r, q => t\ngoal 1 q\nOK"
    expect refusal("ann", "USE 2 2") == "no_goal"
    expect send("ann", "USE 2") == "unifier\nsavepoint 3 r, q => t\nOK"
  })
}

test "a request that's refused leaves the session as it was, unless it's a GOAL" {
  with_server(() => {
    add_order_lemmas()
    stated = send("ann", "GOAL p => le(A, B)")
    refusals: List<(Text, Text)> = [
      ("APPLY le_succ", "no_fit"),
      ("APPLY nothing", "no_lemma"),
      ("APPLY le_trans 0", "no_goal"),
      ("SEARCH 2", "no_goal"),
      ("USE 1", "no_fit"),
      ("USE 2", "no_hypothesis"),
      ("USE", "syntax"),
      ("BACK 1", "no_savepoint"),
      ("BACK -1", "syntax"),
      ("BACK 9223372036854775807", "no_savepoint"),
      ("BACK 9223372036854775808", "syntax"),
      ("GOALS p", "syntax"),
    ]
    for (request, word) in refusals {
      expect refusal("ann", request) == word
      expect send("ann", "GOALS") == stated
    }
  })
}

test "a GOAL that's refused ends its own connection's derivation, and no other's" {
  with_server(() => {
    send_all("bob", ["GOAL q(b)"])
    send_all("ann", ["ADD pa p(a)", "GOAL p(a)", "APPLY pa"])
    for request in ["APPLY", "GOALS x", "FIND p("] {
      expect refusal("ann", request) == "syntax"
      expect send("ann", "GOALS") == "savepoint 1 p(a)\nOK"
    }

    expect refusal("ann", "goal q(b) x") == "syntax"
    for request in ["GOALS", "BACK 0"] { expect refusal("ann", request) == "no_session" }

    send_all("ann", ["GOAL p(a)"])
    expect send("ann", "GOAL") == "ERR syntax column 5: expected a name"
    expect refusal("ann", "SEARCH") == "no_session"
    expect send("bob", "GOALS") == "savepoint 0 q(b)\ngoal 1 q(b)\nOK"
  })
}

test "each connection has its own session, which sees lemmas that were added since it began" {
  with_server(() => {
    _ = send("ann", "GOAL p")
    expect refusal("bob", "GOALS") == "no_session"
    expect send("ann", "SEARCH") == "OK"
    expect send("bob", "ADD a p") == "OK"
    expect send("ann", "SEARCH") == "match a\nOK"
  })
}

// ## Committing

test "a committed lemma survives a power failure, and others can find it and build on it" {
  with_server(() => {
    add_order_lemmas()
    derive_le_step("ann")
    expect send("ann", "COMMIT le_step") == le_step

    cut_power_and_restart()
    expect send("bob", "SHOW le_step") == le_step
    expect send("bob", "FIND le(0, s(1))").starts_with("match le_step ?A.1 = 0; ?B.1 = 1\n")
    send_all("bob", ["GOAL le(0, ?n)", "APPLY le_trans", "BACK", "APPLY le_step", "APPLY le_succ"])
    expect send("bob", "COMMIT two") == "lemma two le(0, s(s(0)))\nproved le_step le_succ\nOK"
  })
}

test "a commit names each lemma once, in the order of first use" {
  with_server(() => {
    send_all("ann", ["ADD b q, q => p", "ADD a q", "GOAL p", "APPLY b", "APPLY a", "APPLY a"])
    expect send("ann", "COMMIT c") == "lemma c p\nproved b a\nOK"
  })
}

test "a derivation with open goals doesn't commit, even if it was finished before going back" {
  with_server(() => {
    add_order_lemmas()
    derive_le_step("ann")
    for _ in 0..3 {
      send_all("ann", ["BACK"])
      expect refusal("ann", "COMMIT le_step") == "open_goals"
    }

    expect refusal("bob", "COMMIT le_step") == "no_session"
    expect refusal("ann", "SHOW le_step") == "no_lemma"
  })
}

test "a batch whose GOAL is mistyped doesn't commit the theorem before it" {
  with_server(() => {
    first_proof = "ADD pa p(a)\nADD qb q(b)\nGOAL p(a)\nAPPLY pa\nCOMMIT t1"
    reply = send("ann", "{first_proof}\nGOAL q(b\nAPPLY qb\nCOMMIT t2")
    expect reply.lines().last_items(3) is [stated, applied, committed]
      and stated.starts_with("ERR syntax ")
      and applied.starts_with("ERR no_session ")
      and committed.starts_with("ERR no_session ")
    expect refusal("ann", "SHOW t2") == "no_lemma"

    send_all("ann", ["GOAL q(b)", "APPLY qb"])
    expect send("ann", "COMMIT t2") == "lemma t2 q(b)\nproved qb\nOK"
  })
}

test "when two sessions commit one name at once, the loser keeps its proof for another name" {
  with_server(() => {
    add_order_lemmas()
    clients = ["ann", "bob"]
    for client in clients { derive_le_step(client) }
    refusals = simulate(only: [], () => tasks.map(clients, client => refusal(client, "COMMIT a")))
    expect refusals.count(word => word is none) == 1
    expect refusals.find_where(word => word == "name_taken") is some(loser)
      and refusal(clients[loser], "COMMIT b") is none
  })
}

test "whatever fails, a commit is saved whole or not at all, and a confirmed one is kept" {
  with_server(() => {
    add_order_lemmas()
    derive_le_step("ann")
    reply = simulate(() => send("ann", "COMMIT le_step"))
    shown = send("bob", "SHOW le_step")
    expect shown == le_step or (shown.starts_with("ERR no_lemma") and reply != le_step)
    expect shown != le_step or not reply.starts_with("ERR not_saved")
  })
}

// ## Withdrawing

test "a withdrawal suspends what rests on it, and the names stay taken" {
  with_server(() => {
    store_two_proofs()
    expect send("ann", "WITHDRAW pa") == "changed 3\nOK"
    expect send("ann", "WITHDRAW pa") == "changed 0\nOK"
    expect send("ann", "FIND q(a)") == "match pq ?X.1 = a\nOK"
    expect send("ann", "SHOW pa") == "lemma pa p(a)\nassumed\nwithdrawn\nOK"
    expect send("ann", "SHOW qa") == "lemma qa q(a)\nproved pq pa\nsuspended\nbecause pa\nOK"
    for request in ["ADD pa p(b)", "ADD qa q(a)"] { expect refusal("ann", request) == "name_taken" }
    for request in ["WITHDRAW nope", "RESTORE nope"] {
      expect refusal("ann", request) == "no_lemma"
    }
  })
}

test "a lemma stands again only once all that it rests on is restored" {
  with_server(() => {
    store_two_proofs()
    send_all("ann", ["WITHDRAW pa"])
    expect send("ann", "WITHDRAW qa") == "changed 1\nOK"
    expect send("ann", "RESTORE qa") == "changed 1\nOK"
    expect states(["pa", "qa", "ra"]) == ["withdrawn", "suspended", "suspended"]

    send_all("ann", ["WITHDRAW qa"])
    expect send("ann", "RESTORE pa") == "changed 1\nOK"
    expect states(["pa", "qa", "ra"]) == ["standing", "withdrawn", "suspended"]
    expect send("ann", "RESTORE ra") == "changed 0\nOK"
    expect send("ann", "RESTORE qa") == "changed 2\nOK"
  })
}

test "a derivation outlasts a withdrawal, but can't commit or apply what isn't standing" {
  with_server(() => {
    store_two_proofs()
    send_all("bob", ["GOAL r(a)", "APPLY qr", "APPLY qa"])
    send_all("ann", ["WITHDRAW pa"])
    expect send("bob", "GOALS") == "savepoint 2 r(a)\nOK"
    expect send("bob", "COMMIT ra2") == "ERR not_standing qa is suspended"
    expect send("bob", "COMMIT pq") == "ERR not_standing qa is suspended"

    went_back = send("bob", "BACK")
    expect went_back == "savepoint 1 r(a)\ngoal 1 q(a)\nOK"
    expect send("bob", "SEARCH") == "match pq ?X.1 = a\nOK"
    for request in ["APPLY qa", "APPLY qa 7", "APPLY pa"] {
      expect refusal("bob", request) == "not_standing"
    }

    send_all("bob", ["RESTORE pa"])
    expect send("bob", "GOALS") == went_back
    expect send("bob", "APPLY qa") == "unifier\nsavepoint 2 r(a)\nOK"
  })
}

test "COMMIT names the earliest lemma that isn't standing, until it's restored or backed out of" {
  with_server(() => {
    send_all("ann", ["ADD z q => p", "ADD y r => q", "GOAL q, r => p", "APPLY z", "APPLY y"])
    send_all("bob", ["WITHDRAW y", "WITHDRAW z"])
    expect refusal("ann", "COMMIT a") == "open_goals"
    send_all("ann", ["USE 2"])
    expect send("ann", "COMMIT a") == "ERR not_standing z is withdrawn"
    send_all("bob", ["RESTORE z"])
    expect send("ann", "COMMIT a") == "ERR not_standing y is withdrawn"
    send_all("ann", ["BACK 1", "USE 1"])
    expect send("ann", "COMMIT a") == "lemma a q, r => p\nproved z\nOK"
  })
}

test "a withdrawn lemma isn't listed as undecided" {
  with_server(() => {
    (left, right) = samples.doubling_pair(50)
    send_all("ann", ["ADD a eq(X, X)", "WITHDRAW a"])
    expect send("ann", "FIND eq({left}, {right})") == "OK"
  })
}

test "a commit that races two withdrawals is refused, or else is counted and suspended" {
  with_server(() => {
    send_all("client-0", ["ADD a p", "GOAL p", "APPLY a"])
    requests = ["COMMIT b", "WITHDRAW a", "WITHDRAW a"]
    replies = simulate(only: [], () => tasks.map_index(3, i => send("client-{i}", requests[i])))
    if replies[0] == "lemma b p\nproved a\nOK" {
      expect replies[1..].sorted() == ["changed 0\nOK", "changed 2\nOK"]
      expect states(["a", "b"]) == ["withdrawn", "suspended"]
    } else {
      expect replies[0] == "ERR not_standing a is withdrawn"
      expect replies[1..].sorted() == ["changed 0\nOK", "changed 1\nOK"]
      expect states(["a", "b"]) == ["withdrawn", "missing"]
    }
  })
}

test "`changed 0` isn't sent until the withdrawal that it repeats is on disk" {
  with_server(() => {
    send_all("ann", ["ADD a p"])
    set_disk_fault(:slow(5s))
    for client in ["ann", "bob"] {
      expect write_bytes(client, "WITHDRAW a\n", 1s).bytes().is_empty()
    }

    expect write_bytes("bob", "", 20s).bytes() == "changed 0\nOK\n"

    power_loss()
    set_disk_fault(:ok)  // Only now, or a slow sync could end before the power fails.
    start([])
    expect state("a") == "withdrawn"
  })
}

test "a withdrawal or a restoration that fails to save is reported as an ADD is" {
  with_server(() => {
    send_all("ann", ["ADD a p", "ADD b q", "WITHDRAW b"])
    is_full = each(true, false)
    set_disk_fault(if is_full { :full } else { :error })
    expect refusal("ann", each("WITHDRAW a", "RESTORE b"))
      == if is_full { "not_saved" } else { "maybe_saved" }
  })
}

test "every change that a full disk refuses says that there's no room, and no other does" {
  with_server(() => {
    store_chain()
    send_all("ann", ["WITHDRAW a", "GOAL p", "APPLY spare"])
    is_full = each(true, false)
    set_disk_fault(if is_full { :full } else { :error })
    for request in ["ADD d p", "COMMIT d", "COMMIT b", "WITHDRAW spare", "RESTORE a"] {
      expect (send("ann", request) == no_room) == is_full
    }
  })
}

// The simulated shortage is so deep that even the store's last reserve is gone.
test "a change that there's no memory for says so, and changes nothing" {
  with_server(() => {
    store_two_proofs()
    send_all("ann", ["ADD same p => p", "GOAL p => p", "USE 1"])
    runtime.simulate_memory_shortage(true)
    for request in ["ADD b p", "COMMIT b", "COMMIT same", "WITHDRAW pa"] {
      expect send("ann", request) == no_room
    }

    expect refusal("ann", "ADD pa p") == "name_taken"
    expect states(["pa", "ra", "b"]) == ["standing", "standing", "missing"]
    runtime.simulate_memory_shortage(false)
    expect send("ann", "COMMIT same") == "lemma same p => p\nproved\nOK"
  })
}

test "whatever fails, a withdrawal that's sent again and confirmed is kept" {
  with_server(() => {
    send_all("ann", ["ADD a p"])
    _ = simulate(() => send("ann", "WITHDRAW a"))
    wait_for_slow_saves()
    expect send("bob", "WITHDRAW a") is "changed 0\nOK" | "changed 1\nOK"

    cut_power_and_restart()
    expect state("a") == "withdrawn"
  })
}

test "whatever fails, a withdrawal or a restoration is saved whole or not at all" {
  with_server(() => {
    send_all("ann", ["ADD a p", "GOAL p", "APPLY a", "COMMIT b"])
    var before: List<Text> = ["standing", "standing"]
    var after: List<Text> = ["withdrawn", "suspended"]
    request = each("WITHDRAW a", "RESTORE a")
    if request == "RESTORE a" {
      send_all("ann", ["WITHDRAW a"])
      swap(edit before, edit after)
    }

    reply = simulate(() => send("ann", request))
    wait_for_slow_saves()
    cut_power_and_restart()

    shown = states(["a", "b"])
    expect shown == after or (shown == before and reply != "changed 2\nOK")
    expect shown == before or not reply.starts_with("ERR not_saved")
  })
}

// ## Tracing

test "BASIS lists a lemma's assumptions, and DEPENDENTS lists what rests on it" {
  with_server(() => {
    store_two_proofs()
    expect send("ann", "BASIS ra") == "basis pa standing\nbasis pq standing\nbasis qr standing\nOK"
    expect send("ann", "BASIS ra FROM pb") == "basis pq standing\nbasis qr standing\nOK"
    expect send("ann", "BASIS pa") == "basis pa standing\nOK"
    expect send("ann", "DEPENDENTS pa") == "dependent qa standing\ndependent ra standing\nOK"
    expect send("ann", "DEPENDENTS ra") == "OK"
    for request in ["BASIS nope", "DEPENDENTS nope"] {
      expect refusal("ann", request) == "no_lemma"
    }
  })
}

test "a lemma that's proved from its hypotheses alone has no basis, and isn't part of one" {
  with_server(() => {
    send_all("ann", ["GOAL p => p", "USE 1", "COMMIT a", "BACK", "APPLY a", "USE 1", "COMMIT b"])
    expect send("ann", "BASIS a") == "OK" and send("ann", "BASIS b") == "OK"
  })
}

test "tracing covers lemmas in any state, and leaves the session alone, as withdrawing does" {
  with_server(() => {
    store_two_proofs()
    stated = send("ann", "GOAL p")
    send_all("ann", ["WITHDRAW pa", "WITHDRAW qa"])
    expect send("ann", "BASIS qa") == "basis pa withdrawn\nbasis pq standing\nOK"
    send_all("ann", ["RESTORE pa"])
    expect send("ann", "DEPENDENTS pa") == "dependent qa withdrawn\ndependent ra suspended\nOK"
    expect send("ann", "GOALS") == stated
  })
}

test "SHOW names each withdrawn lemma that a suspended one rests on, even beneath another" {
  with_server(() => {
    send_all("ann", ["ADD pa p(a)", "GOAL p(a)", "APPLY pa", "COMMIT t1"])
    send_all("ann", ["ADD qb q(b)", "GOAL q(b)", "APPLY qb", "COMMIT t2"])
    send_all("ann", ["GOAL p(a)", "APPLY t1", "COMMIT t3", "ADD both p(a), q(b) => r"])
    send_all("ann", ["GOAL r", "APPLY both", "APPLY t2 2", "APPLY t3", "COMMIT t4"])
    t4 = "lemma t4 r\nproved both t2 t3\n"

    expect send("ann", "WITHDRAW t2") == "changed 2\nOK"
    expect send("ann", "SHOW t4") == "{t4}suspended\nbecause t2\nOK"
    expect send("ann", "WITHDRAW t1") == "changed 2\nOK"
    expect send("ann", "SHOW t4") == "{t4}suspended\nbecause t1 t2\nOK"
    expect send("ann", "WITHDRAW pa") == "changed 1\nOK"
    expect send("ann", "SHOW t4") == "{t4}suspended\nbecause pa t1 t2\nOK"
    expect send("ann", "SHOW t1") == "lemma t1 p(a)\nproved pa\nwithdrawn\nOK"

    expect send("ann", "RESTORE t1") == "changed 1\nOK"
    expect send("ann", "SHOW t1") == "lemma t1 p(a)\nproved pa\nsuspended\nbecause pa\nOK"
    send_all("ann", ["ADD pall p(X)", "GOAL p(a)", "APPLY pall", "COMMIT t3"])
    expect send("ann", "SHOW t4") == "{t4}suspended\nbecause t2\nOK"
    expect send("ann", "RESTORE t2") == "changed 2\nOK"
    expect send("ann", "SHOW t4") == "{t4}OK"
  })
}

// ## Repairing

test "a new proof of a suspended lemma brings back what rests on it, and survives a power failure" {
  with_server(() => {
    store_two_proofs()
    send_all("ann", ["WITHDRAW pa", "ADD pall p(X)", "GOAL q(b)", "APPLY pq", "APPLY pall"])
    expect refusal("ann", "COMMIT qa") == "name_taken"
    send_all("ann", ["GOAL p(a)", "APPLY pall"])
    expect refusal("ann", "COMMIT pa") == "name_taken"
    send_all("ann", ["GOAL q(a)", "APPLY pq", "APPLY pall"])
    expect send("ann", "COMMIT qa") == "lemma qa q(a)\nproved pq pall\nOK"
    expect refusal("ann", "COMMIT qa") == "name_taken"
    expect send("ann", "SHOW ra") == "lemma ra r(a)\nproved qr qa\nOK"
    expect send("ann", "DEPENDENTS pa") == "OK"

    cut_power_and_restart()
    expect send("bob", "FIND p(a)") == "match pall ?X.1 = a\nOK"
    expect send("bob", "BASIS ra")
      == "basis pall standing\nbasis pq standing\nbasis qr standing\nOK"
    expect send("bob", "RESTORE pa") == "changed 1\nOK"
  })
}

test "a repair needs the same variables and order of premises, once unknowns have become variables" {
  with_server(() => {
    send_all("ann", ["ADD a p(X)", "ADD b p(X)", "GOAL q, r => p(?x)", "APPLY a", "COMMIT c"])
    send_all("ann", ["WITHDRAW a"])
    for statement in ["q, r => p(X)", "r, q => p(V1)", "p(V1)"] {
      send_all("ann", ["GOAL {statement}", "APPLY b"])
      expect refusal("ann", "COMMIT c") == "name_taken"
    }

    send_all("ann", ["GOAL q, r => p(?y)", "APPLY b"])
    expect send("ann", "COMMIT c") == "lemma c q, r => p(V1)\nproved b\nOK"
  })
}

test "a lemma can't be repaired from itself, or from one that rests on it" {
  with_server(() => {
    store_chain()
    used = each("b", "c")
    send_all("ann", ["GOAL p", "APPLY {used}", "WITHDRAW a"])
    expect send("ann", "COMMIT b") == "ERR not_standing {used} is suspended"
  })
}

test "a repair leaves suspended what also rests on another withdrawn lemma" {
  with_server(() => {
    store_two_proofs()
    send_all("ann", ["WITHDRAW pa", "WITHDRAW qr", "ADD qall q(X)", "GOAL q(a)", "APPLY qall"])
    send_all("ann", ["COMMIT qa"])
    expect states(["qa", "ra"]) == ["standing", "suspended"]
  })
}

test "of two repairs that race a withdrawal of what they use, at most one is taken, and none stands" {
  with_server(() => {
    store_chain()
    for i in 0..2 {
      send_all("client-{i}", ["WITHDRAW a", "GOAL p", "APPLY spare"])
    }

    requests = ["COMMIT b", "COMMIT b", "WITHDRAW spare"]
    replies = simulate(only: [], () => tasks.map_index(3, i => send("client-{i}", requests[i])))
    repairs = replies.count(reply => reply == "lemma b p\nproved spare\nOK")
    expect repairs <= 1 and replies.count(reply => reply.starts_with("ERR ")) == 2 - repairs
    expect replies[2] == "changed {1 + 2 * repairs}\nOK"
    expect states(["b", "c"]) == ["suspended", "suspended"]
  })
}

test "whatever fails, a new proof is saved with the states that follow from it, or not at all" {
  with_server(() => {
    store_chain()
    send_all("ann", ["WITHDRAW a", "GOAL p", "APPLY spare"])
    reply = simulate(() => send("ann", "COMMIT b"))
    wait_for_slow_saves()
    cut_power_and_restart()

    repaired = "lemma b p\nproved spare\nOK"
    shown = send("bob", "SHOW b")
    if shown == repaired {
      expect state("c") == "standing" and not reply.starts_with("ERR not_saved")
    } else {
      expect shown == "lemma b p\nproved a\nsuspended\nbecause a\nOK"
      expect state("c") == "suspended" and reply != repaired
    }
  })
}

// ## Proving what was assumed

test "an assumed lemma can be proved once, and its proof's assumptions take its place" {
  with_server(() => {
    build_on_pr()
    expect send("ann", "BASIS ra") == "basis pa standing\nbasis pr standing\nOK"
    derive_pr("ann")
    expect send("ann", "COMMIT pr") == proved_pr
    for request in ["COMMIT pr", "ADD pr p(X) => r(X)"] {
      expect refusal("ann", request) == "name_taken"
    }

    expect send("ann", "SHOW pr") == proved_pr
    expect send("ann", "BASIS pr") == "basis pq standing\nbasis qr standing\nOK"
    expect send("ann", "BASIS ra") == "basis pa standing\nbasis pq standing\nbasis qr standing\nOK"
    expect send("ann", "DEPENDENTS pq") == "dependent pr standing\ndependent ra standing\nOK"
    expect send("ann", "SHOW ra") == "lemma ra r(a)\nproved pr pa\nOK"
    expect send("ann", "FIND r(b)") == "match pr ?X.1 = b\nmatch qr ?X.1 = b\nOK"
  })
}

test "proving an assumed lemma needs its exact statement, no open goal, and standing lemmas" {
  with_server(() => {
    build_on_pr()
    send_all("ann", ["GOAL p(Y) => r(Y)", "APPLY qr", "APPLY pq", "USE 1"])
    expect refusal("ann", "COMMIT pr") == "name_taken"
    send_all("ann", ["GOAL p(X) => r(X)", "APPLY qr", "APPLY pq"])
    expect refusal("ann", "COMMIT pr") == "open_goals"
    send_all("ann", ["USE 1"])

    expect send("ann", "WITHDRAW pr") == "changed 2\nOK"
    expect refusal("ann", "COMMIT pr") == "name_taken"
    expect send("ann", "RESTORE pr") == "changed 2\nOK"

    expect send("ann", "WITHDRAW pq") == "changed 1\nOK"
    expect refusal("ann", "COMMIT pr") == "not_standing"
    expect send("ann", "RESTORE pq") == "changed 1\nOK"

    expect send("ann", "SHOW pr") == assumed_pr
    expect send("ann", "COMMIT pr") == proved_pr
  })
}

test "an assumed statement is compared once unknowns are variables, with its premises in order" {
  with_server(() => {
    send_all("ann", ["ADD same p(V1) => p(V1)", "GOAL p(?x) => p(?x)", "USE 1"])
    expect send("ann", "COMMIT same") == "lemma same p(V1) => p(V1)\nproved\nOK"
    expect send("ann", "BASIS same") == "OK"

    send_all("ann", ["ADD first p, q => p", "GOAL q, p => p", "USE 2"])
    expect refusal("ann", "COMMIT first") == "name_taken"
  })
}

test "a derivation that applied an assumed lemma goes on once that's proved" {
  with_server(() => {
    build_on_pr()
    stated = send("bob", "GOAL p(b) => r(b)")
    send_all("bob", ["APPLY pr"])
    derive_pr("ann")
    send_all("ann", ["COMMIT pr"])

    expect send("bob", "GOALS") == "savepoint 1 p(b) => r(b)\ngoal 1 p(b)\nOK"
    send_all("bob", ["USE 1"])
    expect send("bob", "COMMIT rb") == "lemma rb p(b) => r(b)\nproved pr\nOK"
    expect send("bob", "BACK 0") == stated
  })
}

test "a lemma that was assumed keeps its proof after a power failure, and can be repaired" {
  with_server(() => {
    build_on_pr()
    derive_pr("ann")
    send_all("ann", ["COMMIT pr", "GOAL p(b) => r(b)", "APPLY pr", "USE 1", "COMMIT rb"])

    cut_power_and_restart()
    expect send("bob", "WITHDRAW pq") == "changed 4\nOK"
    expect send("bob", "SHOW pr")
      == "lemma pr p(X) => r(X)\nproved qr pq\nsuspended\nbecause pq\nOK"
    send_all("bob", ["ADD qall q(X)", "GOAL p(X) => r(X)", "APPLY qr", "APPLY qall"])
    expect send("bob", "COMMIT pr") == "lemma pr p(X) => r(X)\nproved qr qall\nOK"
    expect send("bob", "BASIS rb") == "basis qall standing\nbasis qr standing\nOK"
  })
}

test "an assumed lemma can't be proved from itself, or from one that rests on it" {
  with_server(() => {
    store_chain()
    send_all("ann", ["GOAL p", "APPLY {each("a", "b", "c")}"])
    expect send("ann", "COMMIT a") == "ERR name_taken this proof rests on a itself"
    expect send("ann", "BASIS c") == "basis a standing\nOK"

    send_all("ann", ["BACK", "APPLY spare"])
    expect send("ann", "COMMIT a") == "lemma a p\nproved spare\nOK"
  })
}

test "a proof stops being circular once a repair has taken the lemma out from under it" {
  with_server(() => {
    store_chain()
    send_all("ann", ["GOAL p", "APPLY c"])
    expect refusal("ann", "COMMIT a") == "name_taken"
    send_all("bob", ["WITHDRAW a", "GOAL p", "APPLY spare", "COMMIT b", "RESTORE a"])
    expect send("ann", "COMMIT a") == "lemma a p\nproved c\nOK"
  })
}

test "of three assumed lemmas that are proved from each other at once, one stays assumed" {
  with_server(() => {
    send_all("setup", ["ADD a0 p", "ADD a1 p", "ADD a2 p"])
    for i in 0..3 { send_all("client-{i}", ["GOAL p", "APPLY a{(i + 1) % 3}"]) }

    words = simulate(only: [], () => tasks.map_index(3, i => refusal("client-{i}", "COMMIT a{i}")))
    expect words.count(word => word is none) == 2
    expect words.find_where(word => word == "name_taken") is some(loser)
      and [0, 1, 2].all(i => send("ann", "BASIS a{i}") == "basis a{loser} standing\nOK")
  })
}

test "when two sessions prove one assumed lemma at once, the one who is told OK has the proof" {
  with_server(() => {
    send_all("setup", ["ADD a p", "ADD b0 p", "ADD b1 p"])
    for i in 0..2 { send_all("client-{i}", ["GOAL p", "APPLY b{i}"]) }

    words = simulate(only: [], () => tasks.map_index(2, i => refusal("client-{i}", "COMMIT a")))
    expect words.count(word => word == "name_taken") == 1
    expect words.find_where(word => word is none) is some(winner)
      and send("ann", "SHOW a") == "lemma a p\nproved b{winner}\nOK"
  })
}

test "a first proof that races a withdrawal of what it uses is refused, or else is suspended" {
  with_server(() => {
    store_chain()
    for i in 0..2 { send_all("client-{i}", ["GOAL p", "APPLY spare"]) }

    requests = ["COMMIT a", "WITHDRAW spare"]
    replies = simulate(only: [], () => tasks.map_index(2, i => send("client-{i}", requests[i])))
    if replies[0] == "lemma a p\nproved spare\nOK" {
      expect replies[1] == "changed 4\nOK" and states(["a", "c"]) == ["suspended", "suspended"]
    } else {
      expect replies == ["ERR not_standing spare is withdrawn", "changed 1\nOK"]
      expect send("ann", "BASIS c") == "basis a standing\nOK" and state("c") == "standing"
    }
  })
}

test "a first proof that fails to save is reported as an ADD is" {
  with_server(() => {
    build_on_pr()
    derive_pr("ann")
    is_full = each(true, false)
    set_disk_fault(if is_full { :full } else { :error })
    expect refusal("ann", "COMMIT pr") == if is_full { "not_saved" } else { "maybe_saved" }
    if is_full {
      expect send("ann", "SHOW pr") == assumed_pr and send("ann", "DEPENDENTS pq") == "OK"
      set_disk_fault(:ok)
      expect send("ann", "COMMIT pr") == proved_pr
    }
  })
}

test "whatever fails, a lemma that was confirmed or shown as proved isn't assumed again" {
  with_server(() => {
    send_all("ann", ["ADD a p", "ADD b p", "GOAL p", "APPLY b"])
    reply = simulate(() => send("ann", "COMMIT a"))
    shown_earlier = send("bob", "SHOW a")
    wait_for_slow_saves()
    cut_power_and_restart()

    proved = "lemma a p\nproved b\nOK"
    shown = send("cy", "SHOW a")
    dependents = send("cy", "DEPENDENTS b")
    if shown == proved {
      expect dependents == "dependent a standing\nOK" and not reply.starts_with("ERR not_saved")
    } else {
      expect shown == "lemma a p\nassumed\nOK" and dependents == "OK"
      expect reply != proved and shown_earlier != proved
    }
  })
}

// ## Against a model

fn compare(connection: Str, command: Command, edit plain: Model, edit attempt: Attempt) {
  reply = send(connection, command.line())
  expected = plain.reply(edit attempt, command) catch refused {
    expect reply.starts_with("ERR {refused.word} ")
    return
  }

  expect reply == expected
}

test "two clients get a plain model's replies to every command, across a power failure" (
  seed: u32,
) {
  with_server(() => {
    var rng = random.new(seed), plain = Model(), attempts = [Attempt(), Attempt()]
    for turn in 0..120 {
      if turn == 80 {
        cut_power_and_restart()
        attempts = [Attempt(), Attempt()]
      }

      client = rng.below(2)
      command = if turn < 8 {
        random_commands.addition(edit rng)
      } else {
        random_commands.next(edit rng, attempts[client])
      }

      compare("client-{client}-{turn / 80}", command, edit plain, edit attempts[client])
    }
  })
}

test "two clients who withdraw what the other builds on get the plain model's replies" (seed: u32) {
  with_server(() => {
    var rng = random.new(seed), plain = Model(), attempts = [Attempt(), Attempt()]
    for turn in 0..60 {
      if turn == 40 {
        cut_power_and_restart()
        attempts = [Attempt(), Attempt()]
      }

      client = rng.below(2)
      batch = if turn == 0 {
        random_commands.before_upkeep()
      } else {
        random_commands.upkeep(edit rng)
      }

      for command in batch {
        compare("client-{client}-{turn / 40}", command, edit plain, edit attempts[client])
      }
    }
  })
}
