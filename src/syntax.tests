import ./samples { Sketch }

test "a statement is written as it was read" {
  text = each("p", "X", "le(0, s(N'))", "le(X, ?y), le(?Y.12, nat.zero) => le(X, Z)")
  expect statement_text(parse_statement(text)) == text
}

expect statement_text(parse_statement(" p ( a,b )=>q ")) == "p(a, b) => q"

expect parse_statement("f(X, ?X.2, x)").conclusion == :compound("f", [
  :variable("X"),
  :unknown(Unknown { name: "X", generation: 2 }),
  :compound("x", []),
])

test "malformed statements are refused" {
  text = each(
    "",
    "f(",
    "f()",
    "f(a,)",
    "F(a)",
    "a, b",
    "=> a",
    "a =>",
    "a => b => c",
    "?",
    "?.1",
    "?x.y",
    "?x.4294967296",
    "?f(a)",
    "é",
  )
  expect parse_statement(text) fails scan.ParseError { .. }
}

fn nested(size: Size) -> Text { "s(".repeat(size - 1) + "0" + ")".repeat(size - 1) }

test "a statement may be as deep as its size allows, and no larger" {
  expect statement_text(parse_statement(nested(4_000))) == nested(4_000)
  expect parse_statement(nested(4_001)) fails scan.ParseError { .. }
  expect parse_statement("p => {nested(4_000)}") fails scan.ParseError { .. }
}

test "a name has at most 100 characters" {
  expect parse_statement("a".repeat(100)).premises.is_empty()
  expect parse_statement("a".repeat(101)) fails scan.ParseError { .. }
}

// This looks like a constant, but a lemma that took it for a variable would say far too much.
expect parse_statement("even(Nat.zero)") fails scan.ParseError { .. }

test "the unknown that's made from any variable reads back" {
  opened = parse_statement(each("X", "X1'", "X".repeat(100))).open(each(12, terms.max_generation))
  expect parse_statement(statement_text(opened)) == opened
}

test "a statement reads back as it was written, unless it's over the size limit" (
  premises: List<Sketch>,
  conclusion: Sketch,
) {
  statement = Statement {
    premises: premises.map(premise => premise.term()),
    conclusion: conclusion.term(),
  }

  if statement.conclusion.size() + statement.premises.sum(premise => premise.size()) <= 4_000 {
    expect parse_statement(statement_text(statement)) == statement
  } else {
    expect parse_statement(statement_text(statement)) fails scan.ParseError {
      message: "there are over 4000 symbols",
      ..,
    }
  }
}
