// Substitutions, which put terms in place of unknowns.
import ./refusal { Refusal }
import ./terms { max_size, size_of, size_of_all, size_of_statement, Statement, Term, Unknown }

pub type Substitution = Map<Unknown, Term>

// Replaces every bound unknown at once.
pub spec fn substituted(bindings: Substitution, term: Term) -> Term {
  match term {
    :variable(_) => term
    :unknown(unknown) => bindings.get(unknown) else term
    :compound(symbol, arguments) =>
      :compound(symbol, arguments.map(argument => substituted(bindings, argument)))
  }
}

pub spec fn substituted_statement(bindings: Substitution, statement: Statement) -> Statement {
  Statement {
    premises: statement.premises.map(premise => substituted(bindings, premise)),
    conclusion: substituted(bindings, statement.conclusion),
  }
}

pub spec fn unifies(bindings: Substitution, left: Term, right: Term) -> Bool {
  substituted(bindings, left) == substituted(bindings, right)
}

pub fn use_room(edit room: Size, size: Int) {
  if size > room { fail Refusal.too_large }
  room -= size
}

// Takes the result's size out of `room`. It stops as soon as that runs out, so it never builds a
// huge term.
pub fn substitute(bindings: Substitution, term: Term, edit room: Size) -> Term {
  claim if succeeds { result == substituted(bindings, term) }

  spec size = size_of(substituted(bindings, term))
  claim if size <= old room { succeeds and room == old room - size } else { fails :too_large }

  match term {
    :compound(symbol, arguments) => {
      use_room(edit room, 1)
      :compound(symbol, substitute_all(bindings, arguments, edit room))
    }
    :unknown(unknown) if bindings.get(unknown) is some(value) => {
      use_room(edit room, value.size())
      value
    }
    :unknown(_) | :variable(_) => {
      use_room(edit room, 1)
      term
    }
  }
}

pub fn substitute_all(bindings: Substitution, list: [Term], edit room: Size) -> List<Term> {
  claim if succeeds { result == list.map(term => substituted(bindings, term)) }

  spec size = size_of_all(list.map(term => substituted(bindings, term)))
  claim if size <= old room { succeeds and room == old room - size } else { fails :too_large }

  var done = List<Term>()
  for term in list { done.push(substitute(bindings, term, edit room)) }
  done
}

pub fn substitute_statement(bindings: Substitution, statement: Statement) -> Statement {
  claim if succeeds { result == substituted_statement(bindings, statement) }

  spec size = size_of_statement(substituted_statement(bindings, statement))
  claim if size <= 4_000 { succeeds } else { fails :too_large }

  var room: Size = max_size
  Statement {
    premises: substitute_all(bindings, statement.premises, edit room),
    conclusion: substitute(bindings, statement.conclusion, edit room),
  }
}
