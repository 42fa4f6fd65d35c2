import ./samples { Sketch }

// Each conclusion is its own name.
fn found(conclusions: [Text], goal: Str) -> List<Text> {
  var tree = Tree()
  for conclusion in conclusions { tree.add(conclusion, samples.term(conclusion)) }
  names =
    tree.look_up(samples.term(goal), conclusions.size) else panic("each is found once at most")
  conclusions.filter(conclusion => names.has(conclusion))
}

const orders: List<Text> = [
  "le(0, X)",
  "le(X, X)",
  "le(s(X), s(Y))",
  "le(add(X, s(0)), 1)",
  "le(X)",
  "lt(0, 1)",
]

expect found(orders, "le(0, 0)") == ["le(0, X)", "le(X, X)"]
expect found(orders, "le(s(add(A, 1)), s(B))") == ["le(X, X)", "le(s(X), s(Y))"]
expect found(orders, "le(?x, 1)") == ["le(0, X)", "le(X, X)", "le(add(X, s(0)), 1)"]
expect found(orders, "le(A, B)") == ["le(X, X)"]
expect found(orders, "?x") == orders
expect found(orders, "eq(0, 0)").is_empty()
expect found(["P"], "eq(0, 0)") == ["P"]
expect found([], "?x").is_empty()

test "conclusions that differ only after the path is cut off are both found" {
  conclusions = ["b", "c"].map(last => samples.wide(max_path_size + 1, last))
  expect found(conclusions, each(conclusions[0], "?x")) == conclusions
}

test "an unknown finds each lemma exactly once, unless that's too many" (
  conclusions: List<Sketch>,
) {
  var tree = Tree()
  names = List.filled_by(conclusions.size, i => "{i}")
  for at, conclusion in conclusions { tree.add(names[at], conclusion.term()) }
  expect tree.look_up(samples.term("?x"), names.size)?.sorted() == names.sorted()
  expect names.is_empty() or tree.look_up(samples.term("?x"), names.size - 1) is none
}

// The tree is saved and never rebuilt, so a build that filed lemmas another way would miss the old
// ones. The claims can't tell, since they share first_step with the code.
test "a conclusion is filed as it is in the trees that are already on disk" {
  var tree = Tree()
  tree.add("a", samples.term("le(X, s(0))"))
  tree.add("b", samples.term("le(Y, Y)"))

  edges = tree.children.all()
    .to_list()
    .map((((parent, label), child)) => "{parent} {label.symbol}/{label.arity} {child}")
  expect edges == ["0 le/2 1", "1 */0 2", "2 */0 5", "2 s/1 3", "3 0/0 4"]
  expect tree.names.all().keys() == [(4, "a"), (5, "b")]
}
