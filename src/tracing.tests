import ./derivations { Derivation }
import ./replies
import ./syntax { parse_statement }

// Each of z, x and y is said to be proved from c, a and b.
fn sample() -> Library {
  var saved = Library()
  theorem = Derivation(parse_statement("p => p")).use_hypothesis(0, 0).after.finish()
  for name in ["c", "a", "b"] { saved.assume(name, parse_statement("p")) }
  for name in ["z", "x", "y"] { saved.commit(name, theorem, ["c", "a", "b"]) }
  saved
}

fn page_of_two(relation: Relation, name: Text, from: Text) -> Text {
  replies.listing(relation, list(sample(), relation, name, from, page_size: 2))
}

expect page_of_two(:basis, "x", "") == "basis a standing\nbasis b standing\nmore c\nOK"
expect page_of_two(:basis, "x", "c") == "basis c standing\nOK"
expect page_of_two(:dependent, "a", "") == "dependent x standing\ndependent y standing\nmore z\nOK"

// A last page that's full doesn't say `more`, and a page may start past every name.
expect page_of_two(:dependent, "a", "xx") == "dependent y standing\ndependent z standing\nOK"
expect page_of_two(:dependent, "a", "zz") == "OK"
