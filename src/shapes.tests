import ./samples { Sketch }

// Each conclusion is its own name.
fn found(conclusions: [Text], goal: Str) -> List<Text> {
  var tree = Tree()
  for conclusion in conclusions { tree.add(conclusion, samples.term(conclusion)) }
  candidates = tree.candidates(samples.term(goal))
  conclusions.filter(conclusion => candidates.has(conclusion))
}

const orders: List<Text> = [
  "le(0, X)",
  "le(X, X)",
  "le(s(X), s(Y))",
  "le(add(X, s(0)), 1)",
  "le(X)",
  "lt(0, 1)",
]

expect found(orders, "le(0, 0)") == ["le(0, X)", "le(X, X)"]
expect found(orders, "le(s(add(A, 1)), s(B))") == ["le(X, X)", "le(s(X), s(Y))"]
expect found(orders, "le(?x, 1)") == ["le(0, X)", "le(X, X)", "le(add(X, s(0)), 1)"]
expect found(orders, "le(A, B)") == ["le(X, X)"]
expect found(orders, "?x") == orders
expect found(orders, "eq(0, 0)").is_empty()
expect found(["P"], "eq(0, 0)") == ["P"]
expect found([], "?x").is_empty()

test "conclusions that differ only after the path is cut off are both found" {
  start = "f(" + "a, ".repeat(max_path_size - 1)
  conclusions: List<Text> = ["{start}b)", "{start}c)"]
  expect found(conclusions, each("{start}b)", "?x")) == conclusions
}

test "an unknown finds each lemma exactly once" (conclusions: List<Sketch>) {
  var tree = Tree()
  names = List.filled_by(conclusions.size, i => "{i}")
  for at, conclusion in conclusions { tree.add(names[at], conclusion.term()) }
  expect tree.candidates(samples.term("?x")).sorted() == names.sorted()
}
