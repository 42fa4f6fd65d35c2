// Reads and writes terms and statements, as in `le(X, ?y), le(?y, s(0)) => le(X, s(0))`.
import scan { Scanner }
import ./substitutions { Substitution }
import ./terms { max_size, Statement, Term, Unknown }

const max_name_bytes = 100

const plain_name_bytes = ascii_set_where(c => c is 'a'..='z' | 'A'..='Z' | '0'..='9' | '_' | '\'')

// A symbol or a lemma may have dots in its name. In an unknown, a dot begins the generation.
pub const name_bytes = ascii_set_where(c => c == '.' or plain_name_bytes.has(c))

// ## Reading

pub fn read_name(edit input: Scanner, allowed: AsciiSet = name_bytes) -> Text {
  name = input.eat_word(allowed)
  if name.is_empty() { fail input.error("expected a name") }
  if name.size > max_name_bytes {
    fail input.error("a name has over {max_name_bytes} characters")
  }

  name
}

// Reads what follows a `?`, which is a name, and a dot and a generation unless that's 0.
fn read_unknown(edit input: Scanner) -> Unknown {
  name = read_name(edit input, plain_name_bytes)
  if not input.eat(".") { return Unknown { name, generation: 0 } }
  if input.eat_while(name_bytes).to_int() is some(number) and u32.of(number) is some(generation) {
    return Unknown { name, generation }
  }

  fail input.error("expected an unknown, such as ?x or ?X.1")
}

// `room` is how many more symbols may be read.
fn read_term_within(edit input: Scanner, edit room: Size) -> Term {
  if room == 0 { fail input.error("there are over {max_size} symbols") }
  room -= 1

  if input.eat_token("?") { return :unknown(read_unknown(edit input)) }
  name = read_name(edit input)
  if name[0] is 'A'..='Z' {
    if name.has('.') {
      fail input.error("a capital begins a variable, which can't have a dot")
    }

    return :variable(name)
  }

  var arguments = List<Term>()
  if input.eat_token("(") {
    // allow(may-not-terminate): each level uses up some of `room`.
    arguments = read_terms_within(edit input, edit room)
    input.expect_token(")")
  }

  :compound(name, arguments)
}

fn read_terms_within(edit input: Scanner, edit room: Size) -> List<Term> {
  var list: List<Term> = [read_term_within(edit input, edit room)]
  while input.eat_token(",") { list.push(read_term_within(edit input, edit room)) }
  list
}

pub fn read_term(edit input: Scanner) -> Term {
  var room: Size = max_size
  read_term_within(edit input, edit room)
}

pub fn read_statement(edit input: Scanner) -> Statement {
  var room: Size = max_size
  premises = read_terms_within(edit input, edit room)
  if input.eat_token("=>") {
    return Statement { premises, conclusion: read_term_within(edit input, edit room) }
  }

  [conclusion] = premises else fail input.error("expected => and a conclusion")
  Statement { premises: [], conclusion }
}

pub fn parse_statement(text: Str) -> Statement {
  var input = scan.new(text)
  statement = read_statement(edit input)
  input.expect_end()
  statement
}

// ## Writing

fn unknown_text(unknown: Unknown) -> Text {
  if unknown.generation == 0 { "?{unknown.name}" } else { "?{unknown.name}.{unknown.generation}" }
}

fn write_term(edit output: Text, term: Term) {
  match term {
    :variable(name) => output.add(name)
    :unknown(unknown) => output.add(unknown_text(unknown))
    :compound(symbol, []) => output.add(symbol)
    :compound(symbol, arguments) => {
      output.add("{symbol}(")
      write_terms(edit output, arguments)
      output.add(")")
    }
  }
}

fn write_terms(edit output: Text, list: [Term]) {
  for index, term in list {
    if index > 0 { output.add(", ") }
    write_term(edit output, term)
  }
}

pub fn term_text(term: Term) -> Text {
  var output = ""
  write_term(edit output, term)
  output
}

pub fn substitution_text(bindings: Substitution) -> Text {
  bindings.map((unknown, value) => "{unknown_text(unknown)} = {term_text(value)}").join("; ")
}

pub fn statement_text(statement: Statement) -> Text {
  var output = ""
  write_terms(edit output, statement.premises)
  if not statement.premises.is_empty() { output.add(" => ") }
  write_term(edit output, statement.conclusion)
  output
}
