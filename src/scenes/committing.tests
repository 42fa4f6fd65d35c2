// Storing a finished derivation as a new lemma.
import tasks
import server/scenarios
import ./harness { cut_power_and_restart, refusal, send, send_all, with_server }
import ./libraries { add_order_lemmas, derive_le_step, le_step, store_odd_names }

with scenarios

test "a committed lemma survives a power failure, and others can find it and build on it" {
  with_server(() => {
    add_order_lemmas()
    derive_le_step("ann")
    expect send("ann", "COMMIT le_step") == le_step

    cut_power_and_restart()
    expect send("bob", "SHOW le_step") == le_step
    expect send("bob", "FIND le(0, s(1))").starts_with("match le_step ?A.1 = 0; ?B.1 = 1\n")
    send_all("bob", ["GOAL le(0, ?n)", "APPLY le_trans", "BACK", "APPLY le_step", "APPLY le_succ"])
    expect send("bob", "COMMIT two") == "lemma two le(0, s(s(0)))\nproved le_step le_succ\nOK"
  })
}

test "a commit names each lemma once, in the order of first use" {
  with_server(() => {
    send_all("ann", ["ADD b q, q => p", "ADD a q", "GOAL p", "APPLY b", "APPLY a", "APPLY a"])
    expect send("ann", "COMMIT c") == "lemma c p\nproved b a\nOK"
  })
}

test "a derivation with open goals doesn't commit, even if it was finished before going back" {
  with_server(() => {
    add_order_lemmas()
    derive_le_step("ann")
    for _ in 0..3 {
      send_all("ann", ["BACK"])
      expect refusal("ann", "COMMIT le_step") == "open_goals"
    }

    expect refusal("bob", "COMMIT le_step") == "no_session"
    expect refusal("ann", "SHOW le_step") == "no_lemma"
  })
}

test "going back after a commit has no redo, and leaves the stored proof alone" {
  with_server(() => {
    store_odd_names()
    send_all("ann", ["GOAL q", "APPLY pair", "APPLY FROM 2", "APPLY 2", "COMMIT GOAL"])
    expect send("ann", "BACK 2") == "savepoint 2 q\ngoal 1 p\nOK"
    expect refusal("ann", "BACK 3") == "no_savepoint"
    send_all("ann", ["APPLY a9"])
    expect send("ann", "COMMIT goal") == "lemma goal q\nproved pair FROM a9\nOK"
    expect send("ann", "SHOW GOAL") == "lemma GOAL q\nproved pair FROM 2\nOK"
  })
}

test "a batch whose GOAL is mistyped doesn't commit the theorem before it" {
  with_server(() => {
    first_proof = "ADD pa p(a)\nADD qb q(b)\nGOAL p(a)\nAPPLY pa\nCOMMIT t1"
    reply = send("ann", "{first_proof}\nGOAL q(b\nAPPLY qb\nCOMMIT t2")
    expect reply.lines().last_items(3) is [stated, applied, committed]
      and stated.starts_with("ERR syntax ")
      and applied.starts_with("ERR no_session ")
      and committed.starts_with("ERR no_session ")
    expect refusal("ann", "SHOW t2") == "no_lemma"

    send_all("ann", ["GOAL q(b)", "APPLY qb"])
    expect send("ann", "COMMIT t2") == "lemma t2 q(b)\nproved qb\nOK"
  })
}

test "when two sessions commit one name at once, the loser keeps its proof for another name" {
  with_server(() => {
    add_order_lemmas()
    clients = ["ann", "bob"]
    for client in clients { derive_le_step(client) }
    refusals = simulate(only: [], () => tasks.map(clients, client => refusal(client, "COMMIT a")))
    expect refusals.count(word => word is none) == 1
    expect refusals.find_where(word => word == "name_taken") is some(loser)
      and refusal(clients[loser], "COMMIT b") is none
  })
}
