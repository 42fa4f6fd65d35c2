// Committing a new proof of a suspended lemma.
import tasks
import server/scenarios
import ./harness { cut_power_and_restart, refusal, send, send_all, states, with_server }
import ./libraries { store_chain, store_two_proofs }

with scenarios

test "a new proof of a suspended lemma brings back what rests on it, and survives a power failure" {
  with_server(() => {
    store_two_proofs()
    send_all("ann", ["WITHDRAW pa", "ADD pall p(X)", "GOAL q(b)", "APPLY pq", "APPLY pall"])
    expect refusal("ann", "COMMIT qa") == "name_taken"
    send_all("ann", ["GOAL p(a)", "APPLY pall"])
    expect refusal("ann", "COMMIT pa") == "name_taken"
    send_all("ann", ["GOAL q(a)", "APPLY pq", "APPLY pall"])
    expect send("ann", "COMMIT qa") == "lemma qa q(a)\nproved pq pall\nOK"
    expect refusal("ann", "COMMIT qa") == "name_taken"
    expect send("ann", "SHOW ra") == "lemma ra r(a)\nproved qr qa\nOK"
    expect send("ann", "DEPENDENTS pa") == "OK"

    cut_power_and_restart()
    expect send("bob", "FIND p(a)") == "match pall ?X.1 = a\nOK"
    expect send("bob", "BASIS ra")
      == "basis pall standing\nbasis pq standing\nbasis qr standing\nOK"
    expect send("bob", "RESTORE pa") == "changed 1\nOK"
  })
}

test "a repair needs the same variables and order of premises, once unknowns have become variables" {
  with_server(() => {
    send_all("ann", ["ADD a p(X)", "ADD b p(X)", "GOAL q, r => p(?x)", "APPLY a", "COMMIT c"])
    send_all("ann", ["WITHDRAW a"])
    for statement in ["q, r => p(X)", "r, q => p(V1)", "p(V1)"] {
      send_all("ann", ["GOAL {statement}", "APPLY b"])
      expect refusal("ann", "COMMIT c") == "name_taken"
    }

    send_all("ann", ["GOAL q, r => p(?y)", "APPLY b"])
    expect send("ann", "COMMIT c") == "lemma c q, r => p(V1)\nproved b\nOK"
  })
}

test "a lemma can't be repaired from itself, or from one that rests on it" {
  with_server(() => {
    store_chain()
    used = each("b", "c")
    send_all("ann", ["GOAL p", "APPLY {used}", "WITHDRAW a"])
    expect send("ann", "COMMIT b") == "ERR not_standing {used} is suspended"
  })
}

test "a repair leaves suspended what also rests on another withdrawn lemma" {
  with_server(() => {
    store_two_proofs()
    send_all("ann", ["WITHDRAW pa", "WITHDRAW qr", "ADD qall q(X)", "GOAL q(a)", "APPLY qall"])
    send_all("ann", ["COMMIT qa"])
    expect states(["qa", "ra"]) == ["standing", "suspended"]
  })
}

test "of two repairs that race a withdrawal of what they use, at most one is taken, and none stands" {
  with_server(() => {
    store_chain()
    for i in 0..2 {
      send_all("client-{i}", ["WITHDRAW a", "GOAL p", "APPLY spare"])
    }

    requests = ["COMMIT b", "COMMIT b", "WITHDRAW spare"]
    replies = simulate(only: [], () => tasks.map_index(3, i => send("client-{i}", requests[i])))
    repairs = replies.count(reply => reply == "lemma b p\nproved spare\nOK")
    expect repairs <= 1 and replies.count(reply => reply.starts_with("ERR ")) == 2 - repairs
    expect replies[2] == "changed {1 + 2 * repairs}\nOK"
    expect states(["b", "c"]) == ["suspended", "suspended"]
  })
}
