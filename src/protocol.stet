// Parses a line into a request. README.md describes each one.
import scan { Scanner }
import ./syntax { name_bytes, read_name, read_statement, read_term }
import ./terms { Statement, Term }

pub type Request =
  | add(name: Text, statement: Statement)
  | show(name: Text)
  | find(goal: Term, from: Text)

pub data UnknownCommand {}

pub fn parse(line: Str) -> Request {
  var input = scan.new(line)
  request = read_request(edit input)
  input.expect_end()
  request
}

fn read_request(edit input: Scanner) -> Request {
  match read_keyword(edit input) {
    "ADD" => :add(read_name(edit input), read_statement(edit input))
    "SHOW" => :show(read_name(edit input))
    "FIND" => :find(read_term(edit input), read_page_start(edit input))
    else => fail UnknownCommand {}
  }
}

fn read_keyword(edit input: Scanner) -> Text { input.eat_word(name_bytes).upper_ascii() }

// Reads `FROM name`. Without it, a search starts before every name.
fn read_page_start(edit input: Scanner) -> Text {
  if input.skip_to_token() is none { return "" }
  start = input.offset()
  if read_keyword(edit input) != "FROM" { fail input.error_at(start, "expected FROM or the end") }
  read_name(edit input)
}
