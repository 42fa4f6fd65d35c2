// Robinson's unification, with the occurs check.
part proofs/unification

import ./substitutions { substitute, substituted, Substitution, unifies, use_room }
import ./terms { max_size, occurs, size_of, Term, Unknown }

// No bound unknown occurs in any value, whether its own or another's.
pub spec fn is_resolved(bindings: Substitution) -> Bool {
  every unknown, _ in bindings {
    every _, value in bindings { not occurs(unknown, value) }
  }
}

// `solution` makes each bound unknown identical to its value, so it's a special case of `bindings`.
pub spec fn refines(solution: Substitution, bindings: Substitution) -> Bool {
  every unknown, value in bindings { unifies(solution, :unknown(unknown), value) }
}

// Returns the most general unifier, if the terms have one. Fails if the bindings grow too large
// before that's settled.
pub fn unify(left: Term, right: Term) -> Substitution? {
  // The substitution makes the two terms identical.
  claim if succeeds and result is some(bindings) { unifies(bindings, left, right) }

  // No unknown is bound to a term that contains it, even by way of other unknowns.
  claim if succeeds and result is some(bindings) { is_resolved(bindings) }

  // If anything makes the terms identical, it's a special case of the result.
  claim every solution: Substitution {
    if succeeds and unifies(solution, left, right) {
      result is some(bindings) and refines(solution, bindings)
    }
  }

  claim terminates

  var bindings = Substitution()
  if not solve(edit bindings, left, right) { return none }
  proof refines_itself(bindings)
  bindings
}

// The solutions of `after` are just those of `before` that also unify the terms. Unless
// `is_solved`, there are none.
spec fn adds_equation(
  before: Substitution,
  left: Term,
  right: Term,
  is_solved: Bool,
  after: Substitution,
) -> Bool {
  every solution: Substitution {
    (refines(solution, before) and unifies(solution, left, right))
      == (is_solved and refines(solution, after))
  }
}

// The bindings are as they were, or there are more of them, which the size limit keeps finite.
spec fn only_grows(before: Substitution, after: Substitution) -> Bool {
  identical(after, before) or before.size < after.size <= max_size
}

spec fn lookups(bindings: Substitution, term: Term) -> Int {
  if term is :unknown(unknown) and bindings.has(unknown) { 1 } else { 0 }
}

// Extends the bindings so that they unify the terms, or returns false if nothing can.
// allow(deep-input): it walks a term with its bindings filled in, and max_size limits both.
fn solve(edit bindings: Substitution, left: Term, right: Term) -> Bool {
  proved require is_resolved(bindings) and bindings.size <= max_size
  claim if succeeds { is_resolved(bindings) }
  claim if succeeds { adds_equation(old bindings, left, right, result, bindings) }
  claim succeeds or fails :too_large
  claim if succeeds { only_grows(old bindings, bindings) }

  // Each call comes after a new binding, or has a smaller term, or has one less value to look up.
  claim terminates
  decreases (
    max_size - bindings.size,
    size_of(substituted(bindings, left)),
    lookups(bindings, left) + lookups(bindings, right),
  )

  match (left, right) {
    (:unknown(unknown), _) if bindings.get(unknown) is some(value) => {
      proof unbound_term_is_fixed(bindings, value)
      solve(edit bindings, value, right)
    }
    (:unknown(unknown), _) => bind(edit bindings, unknown, right)
    (_, :unknown(unknown)) if bindings.get(unknown) is some(value) =>
      solve(edit bindings, left, value)
    (_, :unknown(unknown)) => bind(edit bindings, unknown, left)
    (:compound(symbol, lefts), :compound(other_symbol, rights)) => {
      if symbol != other_symbol or lefts.size != rights.size { return false }
      for at in 0..lefts.size {
        invariant only_grows(old bindings, bindings)
        invariant every solution: Substitution {
          refines(solution, bindings)
            == (refines(solution, old bindings)
              and every i in 0..at { unifies(solution, lefts[i], rights[i]) })
        }

        if not solve(edit bindings, lefts[at], rights[at]) { return false }
      }

      true
    }
    else => left == right
  }
}

fn bind(edit bindings: Substitution, unknown: Unknown, term: Term) -> Bool {
  proved require is_resolved(bindings) and not bindings.has(unknown)
  claim if succeeds { is_resolved(bindings) }
  claim if succeeds {
    adds_equation(old bindings, :unknown(unknown), term, result, bindings)
  }

  claim if succeeds { only_grows(old bindings, bindings) }

  var room: Size = max_size
  value = substitute(bindings, term, edit room)
  prove every solution: Substitution {
    if refines(solution, bindings) { unifies(solution, value, term) }
  } by {
    refinement_absorbs(solution, bindings, term)
  }

  if value == :unknown(unknown) { return true }
  if value.contains(unknown) {
    prove every solution: Substitution { not unifies(solution, :unknown(unknown), value) } by {
      part_stays_smaller(solution, unknown, value)
    }

    return false
  }

  prove every bound, _ in bindings { not occurs(bound, value) } by {
    absent_after(bindings, bound, term)
  }

  eliminate(edit bindings, unknown, value)
  true
}

// Binds the unknown, and replaces it in the values that are already there.
fn eliminate(edit bindings: Substitution, unknown: Unknown, value: Term) {
  proved require is_resolved(bindings) and not bindings.has(unknown)
  proved require not occurs(unknown, value)
    and every bound, _ in bindings { not occurs(bound, value) }
  claim if succeeds { is_resolved(bindings) }
  claim if succeeds {
    adds_equation(old bindings, :unknown(unknown), value, true, bindings)
  }

  claim if succeeds { old bindings.size < bindings.size <= max_size }

  var single = Substitution(), room: Size = max_size
  single[unknown] = value
  use_room(edit room, value.size())
  for _, edit earlier in bindings {
    invariant room + (old bindings.size - _rest.size()) < max_size

    earlier = substitute(single, earlier, edit room)
  }

  bindings[unknown] = value
  proof elimination_is_right(old bindings, unknown, value, single, bindings)
}
