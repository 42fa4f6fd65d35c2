// The facts about substitutions that unification's claims rest on.
part of unification

proof fn unbound_term_is_fixed(bindings: Substitution, term: Term) {
  require every unknown, _ in bindings { not occurs(unknown, term) }
  claim substituted(bindings, term) == term

  if term is :compound(_, arguments) {
    prove every argument in arguments { substituted(bindings, argument) == argument } by {
      unbound_term_is_fixed(bindings, argument)
    }
  }
}

proof fn refines_itself(bindings: Substitution) {
  require is_resolved(bindings)
  claim refines(bindings, bindings)

  prove every _, value in bindings { substituted(bindings, value) == value } by {
    unbound_term_is_fixed(bindings, value)
  }
}

proof fn refinement_absorbs(solution: Substitution, bindings: Substitution, term: Term) {
  require refines(solution, bindings)
  claim unifies(solution, substituted(bindings, term), term)

  if term is :compound(_, arguments) {
    prove every argument in arguments {
      unifies(solution, substituted(bindings, argument), argument)
    } by {
      refinement_absorbs(solution, bindings, argument)
    }
  }
}

// This is why the occurs check rejects nothing that could have been unified.
proof fn part_stays_smaller(solution: Substitution, unknown: Unknown, term: Term) {
  require occurs(unknown, term)
  claim term == :unknown(unknown)
    or size_of(substituted(solution, :unknown(unknown))) < size_of(substituted(solution, term))

  if term is :compound(_, arguments)
      and arguments.find_where(argument => occurs(unknown, argument)) is some(at) {
    part_stays_smaller(solution, unknown, arguments[at])
  }
}

proof fn absent_after(bindings: Substitution, unknown: Unknown, term: Term) {
  require bindings.has(unknown) or not occurs(unknown, term)
  require every _, value in bindings { not occurs(unknown, value) }
  claim not occurs(unknown, substituted(bindings, term))

  if term is :compound(_, arguments) {
    prove every argument in arguments { not occurs(unknown, substituted(bindings, argument)) } by {
      absent_after(bindings, unknown, argument)
    }
  }
}

proof fn elimination_is_right(
  before: Substitution,
  unknown: Unknown,
  value: Term,
  single: Substitution,
  after: Substitution,
) {
  require is_resolved(before) and not before.has(unknown)
  require not occurs(unknown, value) and every bound, _ in before { not occurs(bound, value) }
  require single.get(unknown) == value and every bound, _ in single { bound == unknown }
  require after.get(unknown) == value
    and every bound, _ in after { bound == unknown or before.has(bound) }
  require every bound, earlier in before { after.get(bound) == substituted(single, earlier) }
  claim is_resolved(after)
  claim adds_equation(before, :unknown(unknown), value, true, after)

  prove every bound, _ in after {
    every _, earlier in before { not occurs(bound, substituted(single, earlier)) }
  } by {
    absent_after(single, bound, earlier)
  }

  prove every solution: Substitution {
    every _, earlier in before {
      if unifies(solution, :unknown(unknown), value) {
        unifies(solution, substituted(single, earlier), earlier)
      }
    }
  } by {
    refinement_absorbs(solution, single, earlier)
  }
}
