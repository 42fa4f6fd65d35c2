// A finished derivation holds for any values of the unknowns that are left, so in the new lemma
// they become variables.
import ./substitutions { Substitution }
import ./terms { Statement, Term, Unknown }

// Binds the statement's unknowns to V1, V2 and so on, skipping the variables that it already has.
pub fn bindings_for(statement: Statement) -> Substitution {
  var variables = Set<Text>(), unknowns = Set<Unknown>()
  for premise in statement.premises { gather(premise, edit variables, edit unknowns) }
  gather(statement.conclusion, edit variables, edit unknowns)

  var bindings = Substitution(), number = 0
  for unknown in unknowns {
    number += 1
    while variables.has("V{number}") { number += 1 }
    bindings[unknown] = :variable("V{number}")
  }

  bindings
}

fn gather(term: Term, edit variables: Set<Text>, edit unknowns: Set<Unknown>) {
  match term {
    :variable(name) => variables.add(name)
    :unknown(unknown) => unknowns.add(unknown)
    :compound(_, arguments) => for argument in arguments {
      gather(argument, edit variables, edit unknowns)
    }
  }
}
