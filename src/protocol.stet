// Parses a line into a request. README.md describes each one.
import scan { Scanner }
import ./syntax { name_bytes, read_name, read_statement, read_term }
import ./terms { Statement, Term }
import ./tracing { Relation }

const digits = ascii_set("0123456789")

pub type Request =
  | add(name: Text, statement: Statement)
  | show(name: Text)
  | find(goal: Term, from: Text)
  | related(relation: Relation, name: Text, from: Text)
  | set_withdrawn(name: Text, is_withdrawn: Bool)
  | goal(Statement)
  | in_session(SessionRequest)

// Positions count from 0 here, and from 1 in the protocol.
pub type SessionRequest =
  | goals
  | search(goal_at: Int, from: Text)
  | apply(lemma: Text, goal_at: Int)
  | use(hypothesis_at: Int, goal_at: Int)
  | back(savepoint: Int?)
  | commit(name: Text)

pub data UnknownCommand {}

// Whether the line's command is GOAL, whatever follows it.
pub fn is_goal(line: Str) -> Bool {
  var input = scan.new(line)
  read_keyword(edit input) == "GOAL"
}

pub fn parse(line: Str) -> Request {
  claim if succeeds { (result is :goal(_)) == is_goal(line) }

  var input = scan.new(line)
  request = read_request(edit input)
  input.expect_end()
  request
}

fn read_request(edit input: Scanner) -> Request {
  match read_keyword(edit input) {
    "ADD" => :add(read_name(edit input), read_statement(edit input))
    "SHOW" => :show(read_name(edit input))
    "FIND" => :find(read_term(edit input), read_page_start(edit input))
    "BASIS" => :related(:basis, read_name(edit input), read_page_start(edit input))
    "DEPENDENTS" => :related(:dependent, read_name(edit input), read_page_start(edit input))
    "WITHDRAW" => :set_withdrawn(read_name(edit input), is_withdrawn: true)
    "RESTORE" => :set_withdrawn(read_name(edit input), is_withdrawn: false)
    "GOAL" => :goal(read_statement(edit input))
    "GOALS" => :in_session(:goals)
    "SEARCH" => :in_session(:search(read_goal_position(edit input), read_page_start(edit input)))
    "APPLY" => :in_session(:apply(read_name(edit input), read_goal_position(edit input)))
    "USE" => {
      number = read_number(edit input) else fail input.error("expected a hypothesis's number")
      :in_session(:use(number - 1, read_goal_position(edit input)))
    }
    "BACK" => :in_session(:back(read_number(edit input)))
    "COMMIT" => :in_session(:commit(read_name(edit input)))
    else => fail UnknownCommand {}
  }
}

fn read_keyword(edit input: Scanner) -> Text { input.eat_word(name_bytes).upper_ascii() }

fn read_number(edit input: Scanner) -> Int? {
  word = input.eat_word(digits)
  if word.is_empty() { return none }
  word.to_int() else fail input.error("the number is too large")
}

// A request is about the first goal, unless it gives another's number.
fn read_goal_position(edit input: Scanner) -> Int { (read_number(edit input) else 1) - 1 }

// Reads `FROM name`. Without it, a list starts before every name.
fn read_page_start(edit input: Scanner) -> Text {
  if input.skip_to_token() is none { return "" }
  start = input.offset()
  if read_keyword(edit input) != "FROM" { fail input.error_at(start, "expected FROM or the end") }
  read_name(edit input)
}
