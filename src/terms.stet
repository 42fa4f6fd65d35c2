// First-order terms, and the statements that are made of them.
import ./syntax

// The most symbols, variables and unknowns in a statement, in a substitution, or in all of a
// derivation's open goals. Each step of a unification can double a term, so there has to be a
// limit.
pub const max_size = 4_000

pub type Generation = u64

// The largest that a request may have. Generation is wider, but it's part of the saved layout.
pub const max_generation: Generation = u32.max_value()

// A placeholder that unification may fill in. The generation tells apart the unknowns that come
// from different uses of a lemma.
pub data Unknown { name: Text, generation: Generation }

pub type Term =
  | variable(Text)  // This stands for any term at all, so unification never binds it.
  | unknown(Unknown)
  | compound(symbol: Text, arguments: List<Term>)  // A constant has no arguments.

// For all values of its variables, the conclusion holds if the premises do.
pub data Statement { premises: List<Term>, conclusion: Term }

// A statement is saved as its text, because the store can't read back a deeply nested value.
pub Statement is StandIn {
  fn stand_in(self) -> Text { syntax.statement_text(self) }

  fn from_stand_in(take text: Text) -> Statement? {
    syntax.parse_statement(text) catch _ { return none }
  }
}

pub spec fn size_of(term: Term) -> Int {
  claim result >= 1

  match term {
    :variable(_) | :unknown(_) => 1
    :compound(_, arguments) => 1 + arguments.sum(argument => size_of(argument))
  }
}

pub spec fn size_of_all(list: [Term]) -> Int { list.sum(term => size_of(term)) }

pub spec fn size_of_statement(statement: Statement) -> Int {
  size_of_all(statement.premises) + size_of(statement.conclusion)
}

pub fn Term.size(self) -> Int {
  claim result == size_of(self)

  :compound(_, arguments) = self else return 1
  var total = 1
  for argument in arguments { total += argument.size() }
  total
}

pub spec fn occurs(unknown: Unknown, term: Term) -> Bool {
  match term {
    :variable(_) => false
    :unknown(other) => other == unknown
    :compound(_, arguments) => any argument in arguments { occurs(unknown, argument) }
  }
}

pub spec fn occurs_in_statement(unknown: Unknown, statement: Statement) -> Bool {
  occurs(unknown, statement.conclusion)
    or any premise in statement.premises { occurs(unknown, premise) }
}

pub fn Term.contains(self, unknown: Unknown) -> Bool {
  claim result == occurs(unknown, self)

  match self {
    :variable(_) => false
    :unknown(other) => other == unknown
    :compound(_, arguments) => arguments.any(argument => argument.contains(unknown))
  }
}

// The term is made of symbols and variables alone, as a lemma's terms are.
pub spec fn is_closed(term: Term) -> Bool {
  claim every unknown: Unknown {
    if occurs(unknown, term) { not result }
  }

  match term {
    :variable(_) => true
    :unknown(_) => false
    :compound(_, arguments) => every argument in arguments { is_closed(argument) }
  }
}

pub spec fn is_closed_statement(statement: Statement) -> Bool {
  is_closed(statement.conclusion) and every premise in statement.premises { is_closed(premise) }
}

pub fn Term.has_unknowns(self) -> Bool {
  claim result == not is_closed(self)

  match self {
    :variable(_) => false
    :unknown(_) => true
    :compound(_, arguments) => arguments.any(argument => argument.has_unknowns())
  }
}

pub fn Statement.has_unknowns(self) -> Bool {
  claim result == not is_closed_statement(self)

  @conclusion.has_unknowns() or @premises.any(premise => premise.has_unknowns())
}

// ## Fresh unknowns

// A lemma's term as it's used, with an unknown of this generation in place of each variable.
pub spec fn opened(term: Term, generation: Generation) -> Term {
  match term {
    :variable(name) => :unknown(Unknown { name, generation })
    :unknown(_) => term
    :compound(symbol, arguments) =>
      :compound(symbol, arguments.map(argument => opened(argument, generation)))
  }
}

pub fn Term.open(self, generation: Generation) -> Term {
  claim result == opened(self, generation)

  match self {
    :variable(name) => :unknown(Unknown { name, generation })
    :unknown(_) => self
    :compound(symbol, arguments) =>
      :compound(symbol, arguments.map(argument => argument.open(generation)))
  }
}

pub spec fn opened_statement(statement: Statement, generation: Generation) -> Statement {
  Statement {
    premises: statement.premises.map(premise => opened(premise, generation)),
    conclusion: opened(statement.conclusion, generation),
  }
}

pub fn Statement.open(self, generation: Generation) -> Statement {
  claim result == opened_statement(self, generation)

  Statement {
    premises: @premises.map(premise => premise.open(generation)),
    conclusion: @conclusion.open(generation),
  }
}

// No unknown in the term has this generation, so a lemma that's opened with it shares none of them.
pub spec fn is_fresh(generation: Generation, term: Term) -> Bool {
  every unknown: Unknown {
    if occurs(unknown, term) { unknown.generation != generation }
  }
}

// A generation that the term doesn't use, and that a client can send back.
pub fn Term.fresh_generation(self) -> Generation {
  claim is_fresh(result, self) and result <= max_generation

  fresh_generation_for([self])
}

// The generation after the latest in use. If there's none after it, this is the first that's free.
pub fn fresh_generation_for(list: [Term]) -> Generation {
  claim every term in list { is_fresh(result, term) }
  claim result <= max_generation

  var in_use = Set<Generation>()
  for at, term in list {
    invariant every i in 0..at {
      every unknown: Unknown {
        if occurs(unknown, list[i]) { in_use.has(unknown.generation) }
      }
    }

    add_generations(edit in_use, term)
  }

  var generation: u32 = u32.of((in_use.keys().max() else 0) + 1) else 1
  while in_use.has(generation) { generation += 1 }
  generation
}

fn add_generations(edit in_use: Set<Generation>, term: Term) {
  claim every generation: Generation {
    if (old in_use).has(generation) { in_use.has(generation) }
  }

  claim every unknown: Unknown {
    if occurs(unknown, term) { in_use.has(unknown.generation) }
  }

  match term {
    :variable(_) => {}
    :unknown(unknown) => in_use.add(unknown.generation)
    :compound(_, arguments) => for argument in arguments { add_generations(edit in_use, argument) }
  }
}
