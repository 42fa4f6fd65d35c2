// The small libraries and derivations that scenes on several subjects start from.
import ./harness { send, send_all }

// `c` is proved from `b`, and `b` from `a`. Like `spare`, they all state `p`.
pub fn store_chain() {
  send_all("setup", ["ADD a p", "ADD spare p", "GOAL p", "APPLY a", "COMMIT b"])
  send_all("setup", ["BACK", "APPLY b", "COMMIT c"])
}

// `ra` is proved from `qr` and `qa`, and `qa` from `pq` and `pa`.
pub fn store_two_proofs() {
  send_all("setup", ["ADD pa p(a)", "ADD pq p(X) => q(X)", "ADD qr q(X) => r(X)"])
  send_all("setup", ["GOAL q(a)", "APPLY pq", "APPLY pa", "COMMIT qa"])
  send_all("setup", ["GOAL r(a)", "APPLY qr", "APPLY qa", "COMMIT ra"])
}

// Apart from `pair`, they all state `p`.
pub fn store_odd_names() {
  for name in ["a9", "a10", "_a", "FROM", "A9", "2", "a.b", "a'"] {
    expect send("setup", "ADD {name} p") == "OK"
  }

  expect send("setup", "ADD pair p, p => q") == "OK"
}

// ## A new lemma, le_step

pub fn add_order_lemmas() {
  expect send("setup", "ADD le_succ le(N, s(N))") == "OK"
  expect send("setup", "ADD le_trans le(X, Y), le(Y, Z) => le(X, Z)") == "OK"
}

pub fn derive_le_step(connection: Str) {
  send_all(connection, ["GOAL le(A, B) => le(A, s(B))", "APPLY le_trans", "USE 1", "APPLY le_succ"])
}

pub const le_step = "lemma le_step le(A, B) => le(A, s(B))\nproved le_trans le_succ\nOK"

// ## A first proof, of pr

// `ra` is proved from `pa` and `pr`, which is assumed, though it follows from `qr` and `pq`.
pub fn build_on_pr() {
  send_all("setup", ["ADD pq p(X) => q(X)", "ADD qr q(X) => r(X)", "ADD pr p(X) => r(X)"])
  send_all("setup", ["ADD pa p(a)", "GOAL r(a)", "APPLY pr", "APPLY pa", "COMMIT ra"])
}

pub fn derive_pr(connection: Str) {
  send_all(connection, ["GOAL p(X) => r(X)", "APPLY qr", "APPLY pq", "USE 1"])
}

pub const assumed_pr = "lemma pr p(X) => r(X)\nassumed\nOK"
pub const proved_pr = "lemma pr p(X) => r(X)\nproved qr pq\nOK"
