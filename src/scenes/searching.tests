// Finding lemmas with FIND and SEARCH.
import server/scenarios
import ../samples
import ./harness { refusal, send, send_all, with_server }
import ./libraries { store_odd_names }

with scenarios

test "FIND lists the lemmas that fit, with their substitutions" {
  with_server(() => {
    expect send("ann", "ADD le_zero le(0, X)\nADD le_refl le(X, X)") == "OK\nOK"
    expect send("bob", "FIND le(?n, s(?n))") == "match le_zero ?n = 0; ?X.1 = s(0)\nOK"
    expect send("bob", "FIND le(0, 0)") == "match le_refl ?X.1 = 0\nmatch le_zero ?X.1 = 0\nOK"
    expect send("bob", "FIND le(0, 0) from le_zero") == "match le_zero ?X.1 = 0\nOK"
    expect send("bob", "FIND le(1, 0)") == "OK"
  })
}

test "names are ordered by their bytes" {
  with_server(() => {
    store_odd_names()
    expect send("ann", "FIND p")
      == "match 2\nmatch A9\nmatch FROM\nmatch _a\nmatch a'\nmatch a.b\nmatch a10\nmatch a9\nOK"
    expect send("ann", "FIND p FROM a1") == "match a10\nmatch a9\nOK"
  })
}

test "a search keeps a lemma's variables apart from the goal's unknowns" {
  with_server(() => {
    expect send("ann", "ADD a p(X)") == "OK"
    expect send("ann", "FIND p(s(?X.1))") == "match a ?X.2 = s(?X.1)\nOK"
    send_all("ann", ["GOAL p(s(?X.1))"])
    expect send("ann", "SEARCH") == "match a ?X.2 = s(?X.1)\nOK"
  })
}

test "a long list stops at the name that the next page starts from, which sees newer lemmas" {
  with_server(() => {
    large = samples.wide(3_001)
    send_all("ann", ["ADD a p(X)", "ADD b p(X)", "ADD c p(X)", "GOAL p({large})"])
    request = each("FIND p({large})", "SEARCH")
    bindings = "?X.1 = {large}"
    expect send("ann", request) == "match a {bindings}\nmatch b {bindings}\nmore c\nOK"
    expect send("bob", "ADD d p(X)") == "OK"
    expect send("ann", "{request} FROM c") == "match c {bindings}\nmatch d {bindings}\nOK"
  })
}

test "a lemma that's too large to try is listed as undecided, and hides no other" {
  with_server(() => {
    (left, right) = samples.doubling_pair(50)
    send_all("ann", ["ADD a eq(X, X)", "ADD b eq(X, Y)"])
    stated = send("ann", "GOAL eq({left}, {right})")
    expect send("ann", "SEARCH") == "undecided a\nmatch b ?X.1 = {left}; ?Y.1 = {right}\nOK"
    expect refusal("ann", "APPLY a") == "too_large"
    expect send("ann", "GOALS") == stated
  })
}
