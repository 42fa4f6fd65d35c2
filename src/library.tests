import server/saved_state { fake_tx, run_rules }
import ./syntax { parse_statement }

fn lemma_of(statement: Str, origin: Origin = :assumed) -> Lemma {
  Lemma { statement: parse_statement(statement), origin }
}

// Whether the store lets this be done to a library in which the assumed `a` and the proved `t`
// stand, and `s` rests on the withdrawn `w`.
fn is_allowed(change: fn(edit Library)) -> Bool {
  var before = Library(), tx = fake_tx("", Moment.epoch())
  before.store_new_lemma("a", lemma_of("p"))
  before.store_new_lemma("t", lemma_of("p", :proved(["a"])))
  before.store_new_lemma("w", lemma_of("p"))
  before.store_new_lemma("s", lemma_of("p", :proved(["w"])))
  _ = before.set_withdrawn("w", true)
  var after = copy before
  change(edit after)
  run_rules(before, after, edit tx)
  tx.broken_rule is none
}

expect is_allowed((edit saved) => saved.store_new_lemma("b", lemma_of("q")))
expect not is_allowed((edit saved) => saved.lemmas.put("a", lemma_of("q")))
expect is_allowed((edit saved) => saved.lemmas.put("a", lemma_of("p", :proved([]))))
expect not is_allowed((edit saved) => saved.lemmas.put("a", lemma_of("q", :proved([]))))
expect not is_allowed((edit saved) => saved.lemmas.remove("a"))

expect not is_allowed((edit saved) => saved.lemmas.put("t", lemma_of("p", :proved([]))))
expect not is_allowed((edit saved) => saved.lemmas.put("t", lemma_of("p")))

expect is_allowed((edit saved) => saved.lemmas.put("s", lemma_of("p", :proved(["a"]))))
expect not is_allowed((edit saved) => saved.lemmas.put("s", lemma_of("q", :proved(["a"]))))
expect not is_allowed((edit saved) => saved.lemmas.put("s", lemma_of("p")))
expect not is_allowed((edit saved) => saved.lemmas.put("w", lemma_of("p", :proved(["a"]))))
expect not is_allowed((edit saved) => saved.lemmas.remove("s"))

// Lemmas are already on disk in this form, so a later build has to go on reading it.
test "a statement is saved as its text" {
  text = "le(N', nat.zero), p => 0"
  statement = Statement {
    premises: [:compound("le", [:variable("N'"), :compound("nat.zero", [])]), :compound("p", [])],
    conclusion: :compound("0", []),
  }

  expect statement.stand_in() == text
  expect Statement.from_stand_in(text) == statement
}
