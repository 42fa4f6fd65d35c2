// Terms for the tests, written out or generated.
import ./syntax
import ./terms { Term, Unknown }

pub fn term(text: Str) -> Term { syntax.parse_statement(text).conclusion }

// A term of this many symbols, such as f(a, a, a) for 4.
pub fn wide(size: Size, last: Str = "a") -> Text { "f({"a, ".repeat(size - 2)}{last})" }

pub type Few = u8 where it < 3

// A term with so few different names that two generated ones often unify.
pub type Sketch =
  | variable(Few)
  | unknown(Few)
  | constant(Few)
  | unary(Sketch)
  | binary(Sketch, Sketch)

pub fn Sketch.term(self) -> Term {
  match self {
    :variable(n) => :variable("X{n}")
    :unknown(n) => :unknown(Unknown { name: "u{n}", generation: 0 })
    :constant(n) => :compound(["f", "a", "b"][n], [])
    :unary(inner) => :compound("f", [inner.term()])
    :binary(left, right) => :compound("f", [left.term(), right.term()])
  }
}

// The same, with variables in place of unknowns.
pub fn Sketch.lemma_term(self) -> Term {
  match self {
    :unknown(n) => :variable("X{n}")
    :variable(_) | :constant(_) => @term()
    :unary(inner) => :compound("f", [inner.lemma_term()])
    :binary(left, right) => :compound("f", [left.lemma_term(), right.lemma_term()])
  }
}

// Two terms whose unifier doubles in size with each of its `count` unknowns.
pub fn doubling_pair(count: Size) -> (Text, Text) {
  unknowns = List.filled_by(count, i => "?x{i + 1}").join(", ")
  pairs = List.filled_by(count, i => "g(?x{i}, ?x{i})").join(", ")
  ("f({unknowns})", "f({pairs})")
}
