// Why each step leaves the conclusion following from the hypotheses and the open goals, and why
// a finished derivation can be stored.
part of derivations

proof fn follows_after_substitution(
  bindings: Substitution,
  term: Term,
  known: [Term],
  known_after: [Term],
  chain: [Statement],
) {
  require follows(term, known, chain)
  require every fact in known { known_after.has(substituted(bindings, fact)) }

  spec chain_after = chain.map(inference => substituted_statement(bindings, inference))
  claim follows(substituted(bindings, term), known_after, chain_after)

  if chain.last() is some(last) {
    earlier = chain[..chain.size - 1]
    follows_after_substitution(
      bindings,
      term,
      known + [last.conclusion],
      known_after + [substituted(bindings, last.conclusion)],
      earlier,
    )
  }
}

proof fn step_is_sound(
  before: Derivation,
  rule: Statement,
  at: Int,
  move: Move,
  statement: Statement,
  goals: [Term],
) {
  require 0 <= at < before.goals.size and unifies(move.bindings, rule.conclusion, before.goals[at])
  require move.lemma == rule
    or (move.lemma is none and before.statement.premises.has(rule.conclusion))
  require statement == substituted_statement(move.bindings, before.statement)
  require goals == (before.goals[..at] + rule.premises + before.goals[at + 1..]).map(
    goal => substituted(move.bindings, goal)
  )
  claim follows(
    statement.conclusion,
    statement.premises + goals,
    inferences(before.history + [move]),
  )

  known = statement.premises + goals
  closed_goal = substituted(move.bindings, rule.conclusion)

  // The rule's premises are now goals, so the rule itself accounts for the goal that it closed.
  prove every premise in rule.premises { known.has(substituted(move.bindings, premise)) }
  follows_after_substitution(
    move.bindings,
    before.statement.conclusion,
    before.statement.premises + before.goals,
    if move.lemma is none { known } else { known + [closed_goal] },
    inferences(before.history),
  )
}

proof fn generalizing_closes(bindings: Substitution, statement: Statement) {
  require generalization.generalizes(bindings, statement)

  spec general = substituted_statement(bindings, statement)
  claim is_closed_statement(general) and size_of_statement(general) == size_of_statement(statement)

  renaming_closes(bindings, statement.conclusion)

  // The same induction covers each premise.
  prove every premise in statement.premises { closes(bindings, premise) } by {
    renaming_closes(bindings, premise)
  }
}

// The substitution leaves no unknown in the term, and doesn't change its size.
spec fn closes(bindings: Substitution, term: Term) -> Bool {
  is_closed(substituted(bindings, term)) and size_of(substituted(bindings, term)) == size_of(term)
}

proof fn renaming_closes(bindings: Substitution, term: Term) {
  require every unknown: Unknown {
    if occurs(unknown, term) { bindings.get(unknown) is some(:variable(_)) }
  }

  claim closes(bindings, term)

  if term is :compound(_, arguments) {
    prove every argument in arguments { closes(bindings, argument) } by {
      renaming_closes(bindings, argument)
    }
  }
}
