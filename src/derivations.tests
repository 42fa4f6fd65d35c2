import ./samples { wide }
import ./syntax { parse_statement, statement_text, term_text }

fn start(statement: Str) -> Derivation { Derivation(parse_statement(statement)) }

fn Derivation.by(self, lemma: Str, at: Int = 0) -> Derivation {
  @apply(parse_statement(lemma), at).after
}

fn Derivation.goal_texts(self) -> List<Text> { @goals.map(goal => term_text(goal)) }

const transitivity = "le(X, Y), le(Y, Z) => le(X, Z)"

test "a lemma's premises take the goal's place, with new unknowns for each use" {
  once = start("le(A, B)").by(transitivity)
  expect once.goal_texts() == ["le(A, ?Y.1)", "le(?Y.1, B)"]
  expect once.by(transitivity, 1).goal_texts() == ["le(A, ?Y.1)", "le(?Y.1, ?Y.2)", "le(?Y.2, B)"]
}

test "an unknown is filled in everywhere at once" {
  derivation = start("p(?n) => le(?n, B)").by(transitivity).by("le(0, 1)")
  expect derivation.goal_texts() == ["le(1, B)"]
  expect statement_text(derivation.statement) == "p(0) => le(0, B)"
}

expect start("p(?Y.7) => le(A, B)").by(transitivity).goal_texts() == ["le(A, ?Y.8)", "le(?Y.8, B)"]

test "a lemma's unknowns are kept apart from one that's left only in the conclusion" {
  derivation = start("w(?Y.1)").by("v => w(X)").by("k(Y) => v")
  expect derivation.goal_texts() == ["k(?Y.2)"]
  expect statement_text(derivation.by("k(0)").finish().statement) == "w(V1)"
}

test "a goal's variables can't be chosen, by a lemma or by a hypothesis" {
  expect start("even(N)").by("even(0)") fails :no_fit
  expect start("even(M) => even(N)").use_hypothesis(0, 0) fails :no_fit
  expect start("even(N) => even(N)").use_hypothesis(0, 0).after.goals.is_empty()
}

test "a step needs a goal and a hypothesis that exist" {
  at = each(-1, 1)
  expect start("p => p").by("p", at) fails :no_goal
  expect start("p => p").use_hypothesis(at, 0) fails :no_hypothesis
}

test "goals that double at each step are refused in the end" {
  var derivation = start("p(a)")
  for _ in 0..10 { derivation = derivation.by("p(f(X, X)) => p(X)") }
  expect derivation.by("p(f(X, X)) => p(X)") fails :too_large
}

test "a step may leave 4,000 symbols in the goals, and no more" {
  derivation = start("p({wide(1_999)})")
  expect derivation.by("q(X), r(X) => p(X)").goals.size == 2
  expect derivation.by("q(X), r(X), s => p(X)") fails :too_large
}

test "a step may leave 4,000 symbols in the statement, and no more" {
  lemma = "p({wide(1_999)})"
  expect start("q(?x) => p(?x)").by(lemma).finish() succeeds
  expect start("q(?x), s => p(?x)").by(lemma) fails :too_large
}

expect start("p").finish() fails :open_goals
expect start("p").by("q, r => p").by("q").finish() fails :open_goals

test "the unknowns that are left become variables that the statement doesn't have yet" {
  theorem = start("q(?b) => p(V1, ?a, ?b, ?a)").by("p(W, X, Y, Z)").finish()
  expect statement_text(theorem.statement) == "q(V2) => p(V1, V3, V2, V3)"
}

test "a new variable skips a run of used names, in the hypotheses too" {
  theorem = start("q(V2, ?a.1), r(V1) => p(?a, V4)").by("p(X, Y)").finish()
  expect statement_text(theorem.statement) == "q(V2, V3), r(V1) => p(V5, V4)"
}
