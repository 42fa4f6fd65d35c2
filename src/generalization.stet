// A finished derivation holds for any values of the unknowns that are left, so in the new lemma
// they become variables.
import ./substitutions { Substitution }
import ./terms { occurs, occurs_in_statement, Statement, Term, Unknown }

pub spec fn has_variable(term: Term, name: Text) -> Bool {
  match term {
    :variable(other) => other == name
    :unknown(_) => false
    :compound(_, arguments) => any argument in arguments { has_variable(argument, name) }
  }
}

// Each of the statement's unknowns becomes a new variable of its own, so no generality is lost.
pub spec fn generalizes(bindings: Substitution, statement: Statement) -> Bool {
  (every unknown: Unknown {
    if occurs_in_statement(unknown, statement) { bindings.has(unknown) }
  })
    and (every _, value in bindings { is_new_variable(value, statement) })
    and is_one_to_one(bindings)
}

pub spec fn is_new_variable(term: Term, statement: Statement) -> Bool {
  term is :variable(name)
    and not has_variable(statement.conclusion, name)
    and every premise in statement.premises { not has_variable(premise, name) }
}

pub spec fn is_one_to_one(bindings: Substitution) -> Bool {
  every unknown, value in bindings {
    every other, other_value in bindings { unknown == other or value != other_value }
  }
}

// Binds the statement's unknowns to V1, V2 and so on, skipping the variables that it already has.
pub fn bindings_for(statement: Statement) -> Substitution {
  claim generalizes(result, statement)

  var variables = Set<Text>(), unknowns = Set<Unknown>()
  for at, premise in statement.premises {
    invariant every i in 0..at {
      every unknown: Unknown {
        if occurs(unknown, statement.premises[i]) { unknowns.has(unknown) }
      }
    }

    invariant every i in 0..at {
      every name: Text {
        if has_variable(statement.premises[i], name) { variables.has(name) }
      }
    }

    gather(premise, edit variables, edit unknowns)
  }

  gather(statement.conclusion, edit variables, edit unknowns)

  var bindings = Substitution(), number = 0
  for unknown in unknowns {
    invariant every done in unknowns { _rest.has(done) or bindings.has(done) }
    invariant every _, value in bindings { value is :variable(name) and not variables.has(name) }
    invariant is_one_to_one(bindings)

    // The numbers only go up, which is why no name is given twice.
    invariant every _, value in bindings {
      value is :variable(name)
        and name.size >= 1
        and parsed_int(name.bytes[1..]) is some(used)
        and used <= number
    }

    number += 1
    while variables.has("V{number}") { number += 1 }
    bindings[unknown] = :variable("V{number}")
  }

  bindings
}

fn gather(term: Term, edit variables: Set<Text>, edit unknowns: Set<Unknown>) {
  claim every name: Text {
    variables.has(name) == ((old variables).has(name) or has_variable(term, name))
  }

  claim every unknown: Unknown {
    unknowns.has(unknown) == ((old unknowns).has(unknown) or occurs(unknown, term))
  }

  match term {
    :variable(name) => variables.add(name)
    :unknown(unknown) => unknowns.add(unknown)
    :compound(_, arguments) => for argument in arguments {
      gather(argument, edit variables, edit unknowns)
    }
  }
}
