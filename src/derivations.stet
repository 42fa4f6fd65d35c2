// Backward proof. A derivation starts with one goal, and each step replaces a goal with others.
part proofs/derivations

import ./generalization
import ./refusal { Refusal }
import ./substitutions {
  substitute_all, substitute_statement, substituted, substituted_statement, Substitution, unifies,
}
import ./terms {
  Generation, is_closed, is_closed_statement, is_fresh, max_size, occurs, opened, opened_statement,
  size_of, size_of_statement, Statement, Term, Unknown,
}
import ./unification { is_resolved, refines, unify }

// Steps fill in the statement's unknowns as they do the goals'. Its premises are the hypotheses.
pub type Derivation {
  pub readonly statement: Statement,
  pub readonly goals: List<Term>,
  pub readonly history: ProofOnly<List<Move>>,
}
  // The conclusion follows from the hypotheses and the open goals, by the lemmas that were applied.
  claim follows(@statement.conclusion, @statement.premises + @goals, inferences(@history))

// A step applies at most one lemma, and then a substitution to everything.
pub spec data Move { lemma: Statement?, bindings: Substitution }

// The instance of each applied lemma that the derivation has come to use, from first to last.
pub spec fn inferences(history: [Move]) -> [Statement] {
  move = history.last() else return []
  earlier = inferences(history[..history.size - 1])
  all = if move.lemma is some(lemma) { earlier + [lemma] } else { earlier }
  all.map(inference => substituted_statement(move.bindings, inference))
}

// Read from last to first, each inference needs only what's known by then, and they reach `term`.
pub spec fn follows(term: Term, known: [Term], chain: [Statement]) -> Bool {
  inference = chain.last() else return known.has(term)
  (every premise in inference.premises { known.has(premise) })
    and follows(term, known + [inference.conclusion], chain[..chain.size - 1])
}

pub fn Derivation.new(statement: Statement) -> Derivation {
  claim result.statement == statement and result.goals == [statement.conclusion]
  claim result.history.is_empty()

  Derivation { statement, goals: [statement.conclusion], history: proof_only([]) }
}

pub fn Derivation.goal(self, at: Int) -> Term { @goals.get(at) else fail Refusal.no_goal }

// No unknown in the hypotheses, the conclusion or the goals has this generation.
pub spec fn Derivation.is_apart_from(self, generation: Generation) -> Bool {
  (every premise in @statement.premises { is_fresh(generation, premise) })
    and is_fresh(generation, @statement.conclusion)
    and every goal in @goals { is_fresh(generation, goal) }
}

// The generation that the next lemma's variables get.
pub fn Derivation.fresh_generation(self) -> Generation {
  claim @is_apart_from(result) and result <= terms.max_generation

  terms.fresh_generation_for(@statement.premises + [@statement.conclusion] + @goals)
}

pub fn Derivation.size(self) -> Int {
  @statement.conclusion.size()
    + @statement.premises.sum(term => term.size())
    + @goals.sum(term => term.size())
}

// ## Steps

pub data Step { bindings: Substitution, after: Derivation }

// Replaces the goal at `at` with the lemma's premises.
pub fn Derivation.apply(self, lemma: Statement, at: Int) -> Step {
  spec used = opened_statement(lemma, @fresh_generation())
  claim if succeeds { @resolves(used, at, result) and @records(used, result) }

  // A lemma that fits is refused only for size.
  claim if @fits(used.conclusion, at) { succeeds or fails :too_large }

  rule = lemma.open(@fresh_generation())
  @resolve(rule, at, is_lemma: true)
}

// Closes the goal at `at` with one of the hypotheses.
pub fn Derivation.use_hypothesis(self, hypothesis_at: Int, at: Int) -> Step {
  claim if succeeds {
    @statement.premises.get(hypothesis_at) is some(used)
      and @resolves(Statement { premises: [], conclusion: used }, at, result)
      and @records(none, result)
  }

  // A hypothesis that fits is refused only for size.
  claim if @statement.premises.get(hypothesis_at) is some(used) and @fits(used, at) {
    succeeds or fails :too_large
  }

  hypothesis = @statement.premises.get(hypothesis_at) else fail Refusal.no_hypothesis
  @resolve(Statement { premises: [], conclusion: hypothesis }, at, is_lemma: false)
}

// Some substitution makes the term and the goal at `at` identical.
pub spec fn Derivation.fits(self, term: Term, at: Int) -> Bool {
  @goals.get(at) is some(goal) and any solution: Substitution { unifies(solution, term, goal) }
}

// The step's substitution makes the rule's conclusion and the goal identical, and fills in no more
// than that takes. The rule's premises take that goal's place, and the substitution is made
// everywhere.
pub spec fn Derivation.resolves(self, rule: Statement, at: Int, step: Step) -> Bool {
  0 <= at < @goals.size
    and unifies(step.bindings, rule.conclusion, @goals[at])
    and is_resolved(step.bindings)
    and (every solution: Substitution {
      if unifies(solution, rule.conclusion, @goals[at]) { refines(solution, step.bindings) }
    })
    and step.after.statement == substituted_statement(step.bindings, @statement)
    and step.after.goals == (@goals[..at] + rule.premises + @goals[at + 1..]).map(
      goal => substituted(step.bindings, goal)
    )
}

pub spec fn Derivation.records(self, lemma: Statement?, step: Step) -> Bool {
  identical(step.after.history, @history + [Move { lemma, bindings: step.bindings }])
}

fn Derivation.resolve(self, rule: Statement, at: Int, is_lemma: Bool) -> Step {
  proved require is_lemma or @statement.premises.has(rule.conclusion)
  claim if succeeds {
    @resolves(rule, at, result) and @records(if is_lemma { rule } else { none }, result)
  }

  bindings = unify(rule.conclusion, @goal(at)) else fail Refusal.no_fit
  statement = substitute_statement(bindings, @statement)
  var room: Size = max_size
  goals = substitute_all(bindings, @goals[..at] + rule.premises + @goals[at + 1..], edit room)

  spec move = Move { lemma: if is_lemma { rule } else { none }, bindings }
  proof step_is_sound(self, rule, at, move, statement, goals)
  Step { bindings, after: Derivation { statement, goals, history: proof_only(@history + [move]) } }
}

// ## Finishing

// Only `finish` makes one of these, and the library marks nothing else as proved.
pub type Theorem { pub readonly statement: Statement, pub readonly history: ProofOnly<List<Move>> }
  // The conclusion follows from the premises alone, by the lemmas that were applied.
  claim follows(@statement.conclusion, @statement.premises, inferences(@history))

  // The library will take it, and it's small enough to be read back from the disk.
  claim is_closed_statement(@statement) and size_of_statement(@statement) <= max_size

pub fn Derivation.finish(self) -> Theorem {
  // A derivation with open goals never gives a theorem.
  claim if not @goals.is_empty() { fails :open_goals }

  // One without them always does, if its statement is within the size limit.
  claim if @goals.is_empty() and size_of_statement(@statement) <= max_size { succeeds }

  // The theorem is the derivation's own statement, with a new variable for each unknown, and no
  // lemma is added.
  spec renaming = generalization.bindings_for(@statement)
  claim if succeeds {
    generalization.generalizes(renaming, @statement)
      and result.statement == substituted_statement(renaming, @statement)
      and identical(result.history, @history + [Move { lemma: none, bindings: renaming }])
  }

  if not @goals.is_empty() { fail Refusal.open_goals }
  bindings = generalization.bindings_for(@statement)
  proof generalizing_closes(bindings, @statement)
  statement = substitute_statement(bindings, @statement)

  spec history = @history + [Move { lemma: none, bindings }]
  proof follows_after_substitution(
    bindings,
    @statement.conclusion,
    @statement.premises + @goals,
    statement.premises,
    inferences(@history),
  )
  Theorem { statement, history: proof_only(history) }
}
