// Parses a line into a request. README.md describes each one.
import scan { Scanner }
import ./syntax { name_bytes, read_name, read_statement }
import ./terms { Statement }

pub type Request = add(name: Text, statement: Statement) | show(name: Text)

pub data UnknownCommand {}

pub fn parse(line: Str) -> Request {
  var input = scan.new(line)
  request = read_request(edit input)
  input.expect_end()
  request
}

fn read_request(edit input: Scanner) -> Request {
  match input.eat_word(name_bytes).upper_ascii() {
    "ADD" => :add(read_name(edit input), read_statement(edit input))
    "SHOW" => :show(read_name(edit input))
    else => fail UnknownCommand {}
  }
}
