import ./samples { Sketch }
import ./syntax

fn unifier(left: Str, right: Str) -> Text? {
  syntax.substitution_text(try unify(samples.term(left), samples.term(right)))
}

expect unifier("f(a, X)", "f(a, X)") == ""
expect unifier("?x", "?x") == ""
expect unifier("f(?x, b)", "f(a, ?y)") == "?x = a; ?y = b"
expect unifier("f(?x, ?y, ?z)", "f(g(?y), g(?z), A)") == "?x = g(g(A)); ?y = g(A); ?z = A"
expect unifier("f(?x, ?y)", "f(?y, ?x)") == "?x = ?y"
expect unifier("?x", "s(?x.1)") == "?x = s(?x.1)"

test "different symbols, arities and variables clash" {
  (left, right) =
    each(("a", "b"), ("f(a)", "f(a, a)"), ("X", "Y"), ("X", "a"), ("f(?x, ?x)", "f(a, b)"))
  expect unifier(left, right) is none and unifier(right, left) is none
}

test "an unknown is never bound to a term that contains it, however indirectly" {
  (left, right) = each(
    ("?x", "s(?x)"),
    ("f(?x, ?x)", "f(?y, s(?y))"),
    ("f(?x, ?y, ?z)", "f(s(?y), s(?z), s(?x))"),
  )
  expect unifier(left, right) is none and unifier(right, left) is none
}

test "a unifier that doubles at each step is refused before it's built" {
  (left, right) = samples.doubling_pair(100)
  expect unifier(left, right) fails :too_large
}

test "a unifier may have 4,000 symbols, and no more" {
  half = samples.wide(2_000)
  expect unifier("f(?x, ?y)", "f({half}, ?x)") == "?x = {half}; ?y = {half}"
  expect unifier("f(?x, ?y, ?z)", "f({half}, ?x, a)") fails :too_large
}

test "the deepest terms unify, even by way of a binding that's as deep" {
  (opening, closing) = ("s(".repeat(1_998), ")".repeat(1_998))
  deep = "{opening}0{closing}"
  expect unifier("f({deep}, {opening}?x{closing})", "f(?x, {opening}{deep}{closing})")
    == "?x = {deep}"
}

test "small terms are never refused, and their unifier makes them identical" (
  left: Sketch,
  right: Sketch,
) {
  outcome = unify(left.term(), right.term()) catch _ {
    // With three unknowns, 40 symbols can't make a unifier of over 4,000.
    expect left.term().size() + right.term().size() > 40
    return
  }

  bindings = outcome else return
  var room: Size = Size.max_items()
  expect substitute(bindings, left.term(), edit room)
    == substitute(bindings, right.term(), edit room)
}
