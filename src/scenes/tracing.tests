// Following proofs with BASIS, DEPENDENTS and SHOW.
import server/scenarios
import ./harness { refusal, send, send_all, with_server }
import ./libraries { store_two_proofs }

with scenarios

test "BASIS lists a lemma's assumptions, and DEPENDENTS lists what rests on it" {
  with_server(() => {
    store_two_proofs()
    expect send("ann", "BASIS ra") == "basis pa standing\nbasis pq standing\nbasis qr standing\nOK"
    expect send("ann", "BASIS ra FROM pb") == "basis pq standing\nbasis qr standing\nOK"
    expect send("ann", "BASIS pa") == "basis pa standing\nOK"
    expect send("ann", "DEPENDENTS pa") == "dependent qa standing\ndependent ra standing\nOK"
    expect send("ann", "DEPENDENTS ra") == "OK"
    for request in ["BASIS nope", "DEPENDENTS nope"] {
      expect refusal("ann", request) == "no_lemma"
    }
  })
}

test "a lemma that's proved from its hypotheses alone has no basis, and isn't part of one" {
  with_server(() => {
    send_all("ann", ["GOAL p => p", "USE 1", "COMMIT a", "BACK", "APPLY a", "USE 1", "COMMIT b"])
    expect send("ann", "BASIS a") == "OK" and send("ann", "BASIS b") == "OK"
  })
}

test "tracing covers lemmas in any state, and leaves the session alone, as withdrawing does" {
  with_server(() => {
    store_two_proofs()
    stated = send("ann", "GOAL p")
    send_all("ann", ["WITHDRAW pa", "WITHDRAW qa"])
    expect send("ann", "BASIS qa") == "basis pa withdrawn\nbasis pq standing\nOK"
    send_all("ann", ["RESTORE pa"])
    expect send("ann", "DEPENDENTS pa") == "dependent qa withdrawn\ndependent ra suspended\nOK"
    expect send("ann", "GOALS") == stated
  })
}

test "SHOW names each withdrawn lemma that a suspended one rests on, even beneath another" {
  with_server(() => {
    send_all("ann", ["ADD pa p(a)", "GOAL p(a)", "APPLY pa", "COMMIT t1"])
    send_all("ann", ["ADD qb q(b)", "GOAL q(b)", "APPLY qb", "COMMIT t2"])
    send_all("ann", ["GOAL p(a)", "APPLY t1", "COMMIT t3", "ADD both p(a), q(b) => r"])
    send_all("ann", ["GOAL r", "APPLY both", "APPLY t2 2", "APPLY t3", "COMMIT t4"])
    t4 = "lemma t4 r\nproved both t2 t3\n"

    expect send("ann", "WITHDRAW t2") == "changed 2\nOK"
    expect send("ann", "SHOW t4") == "{t4}suspended\nbecause t2\nOK"
    expect send("ann", "WITHDRAW t1") == "changed 2\nOK"
    expect send("ann", "SHOW t4") == "{t4}suspended\nbecause t1 t2\nOK"
    expect send("ann", "WITHDRAW pa") == "changed 1\nOK"
    expect send("ann", "SHOW t4") == "{t4}suspended\nbecause pa t1 t2\nOK"
    expect send("ann", "SHOW t1") == "lemma t1 p(a)\nproved pa\nwithdrawn\nOK"

    expect send("ann", "RESTORE t1") == "changed 1\nOK"
    expect send("ann", "SHOW t1") == "lemma t1 p(a)\nproved pa\nsuspended\nbecause pa\nOK"
    send_all("ann", ["ADD pall p(X)", "GOAL p(a)", "APPLY pall", "COMMIT t3"])
    expect send("ann", "SHOW t4") == "{t4}suspended\nbecause t2\nOK"
    expect send("ann", "RESTORE t2") == "changed 2\nOK"
    expect send("ann", "SHOW t4") == "{t4}OK"
  })
}
