// A session's goals, steps and savepoints.
import server/scenarios
import ./harness { refusal, send, send_all, with_server }
import ./libraries { add_order_lemmas, store_odd_names }

with scenarios

test "a session searches, applies, and backs out of a dead end" {
  with_server(() => {
    add_order_lemmas()
    stated = send("ann", "GOAL le(A, B) => le(A, s(B))")
    expect stated == "savepoint 0 le(A, B) => le(A, s(B))\ngoal 1 le(A, s(B))\nOK"
    expect send("ann", "SEARCH") == "match le_trans ?X.1 = A; ?Z.1 = s(B)\nOK"

    split = "savepoint 1 le(A, B) => le(A, s(B))\ngoal 1 le(A, ?Y.1)\ngoal 2 le(?Y.1, s(B))\nOK"
    expect send("ann", "APPLY le_trans") == "unifier ?X.1 = A; ?Z.1 = s(B)\n{split}"
    expect send("ann", "SEARCH 2 FROM le_t") == "match le_trans ?X.2 = ?Y.1; ?Z.2 = s(B)\nOK"
    expect send("ann", "APPLY le_succ").ends_with("\ngoal 1 le(s(A), s(B))\nOK")
    expect send("ann", "BACK") == split

    expect send("ann", "APPLY le_succ 2").ends_with("\ngoal 1 le(A, B)\nOK")
    expect send("ann", "USE 1") == "unifier\nsavepoint 3 le(A, B) => le(A, s(B))\nOK"
    expect send("ann", "BACK 0") == stated
    expect refusal("ann", "BACK") == "no_savepoint"
  })
}

test "a goal that the server shows can be sent back, even after the largest generation" {
  with_server(() => {
    send_all("ann", ["ADD a q(X, Y) => p(X)", "GOAL p(f(?Y.1, ?Y.4294967295))"])
    shown = send("ann", "APPLY a").lines()[2].trim_prefix("goal 1 ")
    expect send("bob", "GOAL {shown}") == "savepoint 0 {shown}\ngoal 1 {shown}\nOK"
  })
}

test "USE closes the goal that it's given, with the hypothesis that it's given" {
  with_server(() => {
    send_all("ann", ["ADD b q, r => t", "GOAL r, q => t", "APPLY b"])
    expect send("ann", "USE 1 2") == "unifier\nsavepoint 2 r, q => t\ngoal 1 q\nOK"
    expect refusal("ann", "USE 2 2") == "no_goal"
    expect send("ann", "USE 2") == "unifier\nsavepoint 3 r, q => t\nOK"
  })
}

test "a request that's refused leaves the session as it was, unless it's a GOAL" {
  with_server(() => {
    add_order_lemmas()
    stated = send("ann", "GOAL p => le(A, B)")
    refusals: List<(Text, Text)> = [
      ("APPLY le_succ", "no_fit"),
      ("APPLY nothing", "no_lemma"),
      ("APPLY le_trans 0", "no_goal"),
      ("SEARCH 2", "no_goal"),
      ("USE 1", "no_fit"),
      ("USE 2", "no_hypothesis"),
      ("USE", "syntax"),
      ("BACK 1", "no_savepoint"),
      ("BACK -1", "syntax"),
      ("BACK 9223372036854775807", "no_savepoint"),
      ("BACK 9223372036854775808", "syntax"),
      ("GOALS p", "syntax"),
    ]
    for (request, word) in refusals {
      expect refusal("ann", request) == word
      expect send("ann", "GOALS") == stated
    }
  })
}

test "APPLY checks the session, the lemma, its state, the goal and the fit, in that order" {
  with_server(() => {
    store_odd_names()
    send_all("ann", ["GOAL q", "APPLY pair", "APPLY FROM 2", "APPLY 2", "COMMIT GOAL"])
    send_all("ann", ["BACK 2", "APPLY a9", "COMMIT goal"])
    expect send("bob", "WITHDRAW a9") == "changed 2\nOK"

    expect refusal("bob", "APPLY nope 7") == "no_session"
    send_all("bob", ["GOAL r"])
    expect refusal("bob", "APPLY nope 7") == "no_lemma"
    expect send("bob", "APPLY goal 7") == "ERR not_standing goal is suspended"
    expect refusal("bob", "APPLY GOAL 7") == "no_goal"
    expect refusal("bob", "APPLY GOAL") == "no_fit"
  })
}

test "a GOAL that's refused ends its own connection's derivation, and no other's" {
  with_server(() => {
    send_all("bob", ["GOAL q(b)"])
    send_all("ann", ["ADD pa p(a)", "GOAL p(a)", "APPLY pa"])
    for request in ["APPLY", "GOALS x", "FIND p("] {
      expect refusal("ann", request) == "syntax"
      expect send("ann", "GOALS") == "savepoint 1 p(a)\nOK"
    }

    expect refusal("ann", "goal q(b) x") == "syntax"
    for request in ["GOALS", "BACK 0"] { expect refusal("ann", request) == "no_session" }

    send_all("ann", ["GOAL p(a)"])
    expect send("ann", "GOAL") == "ERR syntax column 5: expected a name"
    expect refusal("ann", "SEARCH") == "no_session"
    expect send("bob", "GOALS") == "savepoint 0 q(b)\ngoal 1 q(b)\nOK"
  })
}

test "each connection has its own session, which sees lemmas that were added since it began" {
  with_server(() => {
    _ = send("ann", "GOAL p")
    expect refusal("bob", "GOALS") == "no_session"
    expect send("ann", "SEARCH") == "OK"
    expect send("bob", "ADD a p") == "OK"
    expect send("ann", "SEARCH") == "match a\nOK"
  })
}
