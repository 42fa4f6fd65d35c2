// What's left of a change that was interrupted. Each test runs many times, with a crash, a power
// loss or a bad disk at each write and sync in turn.
import server/scenarios
import ./harness {
  cut_power_and_restart, refusal, send, send_all, state, states, wait_for_slow_saves, with_server,
}
import ./libraries { add_order_lemmas, derive_le_step, le_step, store_chain }

with scenarios

test "whatever fails during a save, earlier lemmas are kept, and the reply tells the truth" {
  with_server(() => {
    expect send("ann", "ADD a q(X) => p(X)") == "OK"
    reply = simulate(() => send("ann", "ADD b r"))
    wait_for_slow_saves()
    cut_power_and_restart()

    expect send("bob", "SHOW a") == "lemma a q(X) => p(X)\nassumed\nOK"
    expect send("bob", "FIND p(0)") == "match a ?X.1 = 0\nOK"
    was_saved = refusal("bob", "SHOW b") is none
    expect if was_saved { not reply.starts_with("ERR not_saved") } else { reply != "OK" }
  })
}

test "whatever fails, a lemma and its place in the index are saved together" {
  with_server(() => {
    reply = simulate(() => send("ann", "ADD a p(0)"))
    wait_for_slow_saves()  // Otherwise one could end between the two reads.
    was_saved = refusal("bob", "SHOW a") is none
    expect was_saved or reply != "OK"
    expect send("bob", "FIND p(0)") == if was_saved { "match a\nOK" } else { "OK" }
  })
}

test "whatever fails, a commit is saved whole or not at all, and a confirmed one is kept" {
  with_server(() => {
    add_order_lemmas()
    derive_le_step("ann")
    reply = simulate(() => send("ann", "COMMIT le_step"))
    shown = send("bob", "SHOW le_step")
    expect shown == le_step or (shown.starts_with("ERR no_lemma") and reply != le_step)
    expect shown != le_step or not reply.starts_with("ERR not_saved")
  })
}

test "whatever fails, a lemma that was confirmed or shown as proved isn't assumed again" {
  with_server(() => {
    send_all("ann", ["ADD a p", "ADD b p", "GOAL p", "APPLY b"])
    reply = simulate(() => send("ann", "COMMIT a"))
    shown_earlier = send("bob", "SHOW a")
    wait_for_slow_saves()
    cut_power_and_restart()

    proved = "lemma a p\nproved b\nOK"
    shown = send("cy", "SHOW a")
    dependents = send("cy", "DEPENDENTS b")
    if shown == proved {
      expect dependents == "dependent a standing\nOK" and not reply.starts_with("ERR not_saved")
    } else {
      expect shown == "lemma a p\nassumed\nOK" and dependents == "OK"
      expect reply != proved and shown_earlier != proved
    }
  })
}

test "whatever fails, a new proof is saved with the states that follow from it, or not at all" {
  with_server(() => {
    store_chain()
    send_all("ann", ["WITHDRAW a", "GOAL p", "APPLY spare"])
    reply = simulate(() => send("ann", "COMMIT b"))
    wait_for_slow_saves()
    cut_power_and_restart()

    repaired = "lemma b p\nproved spare\nOK"
    shown = send("bob", "SHOW b")
    if shown == repaired {
      expect state("c") == "standing" and not reply.starts_with("ERR not_saved")
    } else {
      expect shown == "lemma b p\nproved a\nsuspended\nbecause a\nOK"
      expect state("c") == "suspended" and reply != repaired
    }
  })
}

test "whatever fails, a withdrawal or a restoration is saved whole or not at all" {
  with_server(() => {
    send_all("ann", ["ADD a p", "GOAL p", "APPLY a", "COMMIT b"])
    var before: List<Text> = ["standing", "standing"]
    var after: List<Text> = ["withdrawn", "suspended"]
    request = each("WITHDRAW a", "RESTORE a")
    if request == "RESTORE a" {
      send_all("ann", ["WITHDRAW a"])
      swap(edit before, edit after)
    }

    reply = simulate(() => send("ann", request))
    wait_for_slow_saves()
    cut_power_and_restart()

    shown = states(["a", "b"])
    expect shown == after or (shown == before and reply != "changed 2\nOK")
    expect shown == before or not reply.starts_with("ERR not_saved")
  })
}

test "whatever fails, a withdrawal that's sent again and confirmed is kept" {
  with_server(() => {
    send_all("ann", ["ADD a p"])
    _ = simulate(() => send("ann", "WITHDRAW a"))
    wait_for_slow_saves()
    expect send("bob", "WITHDRAW a") is "changed 0\nOK" | "changed 1\nOK"

    cut_power_and_restart()
    expect state("a") == "withdrawn"
  })
}
