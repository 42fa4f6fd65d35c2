// The text of each reply, which is any lines of data and then OK, or else ERR, a word and a
// message. The caller adds the last newline, unless the reply ends its connection.
import scan
import ./library { Lemma }
import ./refusal { CircularProof, NotStanding, Refusal }
import ./search { Page }
import ./sessions { Session }
import ./substitutions { Substitution }
import ./syntax { statement_text, substitution_text, term_text }
import ./tracing { Listing, Relation }

// ## Answers

pub const added = "OK"

pub fn standing_lemma(name: Str, found: Lemma) -> Text { lemma_lines(name, found) + "OK" }

pub fn withdrawn_lemma(name: Str, found: Lemma) -> Text {
  lemma_lines(name, found) + "withdrawn\nOK"
}

pub fn suspended_lemma(name: Str, found: Lemma, causes: [Text]) -> Text {
  lemma_lines(name, found) + "suspended\nbecause {causes.join(" ")}\nOK"
}

fn lemma_lines(name: Str, found: Lemma) -> Text {
  origin: Text = match found.origin {
    :assumed => "assumed"
    :proved([]) => "proved"
    :proved(lemmas_used) => "proved {lemmas_used.join(" ")}"
  }

  "lemma {name} {statement_text(found.statement)}\n{origin}\n"
}

pub fn changed(count: Int) -> Text { "changed {count}\nOK" }

pub fn page(results: Page) -> Text {
  var output = ""
  for found in results.matches {
    output.add(match found.bindings {
      some(bindings) => line_with("match {found.name}", bindings)
      none => "undecided {found.name}\n"
    })
  }

  output + page_end(results.next)
}

pub fn listing(relation: Relation, results: Listing) -> Text {
  var output = ""
  for entry in results.entries {
    output.add("{relation.name} {entry.name} {entry.state.name}\n")
  }

  output + page_end(results.next)
}

fn page_end(next: Text?) -> Text {
  if next is some(name) { "more {name}\nOK" } else { "OK" }
}

pub fn progress(session: Session) -> Text {
  derivation = session.current()
  var output = "savepoint {session.steps()} {statement_text(derivation.statement)}\n"
  for at, goal in derivation.goals { output.add("goal {at + 1} {term_text(goal)}\n") }
  output + "OK"
}

pub fn step(bindings: Substitution, session: Session) -> Text {
  line_with("unifier", bindings) + progress(session)
}

fn line_with(start: Str, bindings: Substitution) -> Text {
  if bindings.is_empty() { "{start}\n" } else { "{start} {substitution_text(bindings)}\n" }
}

// ## Errors

pub fn syntax_error(problem: scan.ParseError) -> Text {
  "ERR syntax column {problem.column}: {problem.message}"
}

pub fn refused(reason: Refusal) -> Text { "ERR {reason.name} {reason.message}" }

pub fn not_standing(lemma: NotStanding) -> Text {
  "ERR not_standing {lemma.name} is {lemma.state.name}"
}

pub fn circular_proof(lemma: CircularProof) -> Text {
  "ERR {Refusal.name_taken.name} this proof rests on {lemma.name} itself"
}

pub table failed_save(had_no_effect: Bool, lacked_room: Bool) -> Str {
  true  | true  => "ERR not_saved the server has no room"
  true  | false => "ERR not_saved the lemma couldn't be saved"
  false | _     => "ERR maybe_saved the lemma may or may not have been saved"
}

// ## Errors that end a connection

pub const unknown_command = "ERR unknown there's no such command\n"

// This is sent as it is, since there may be no memory to build a reply in.
pub const no_room_for_session = "ERR full the server has no room for this session\n"

pub fn line_too_long(max_bytes: Int) -> Text { "ERR too_long a line has over {max_bytes} bytes\n" }
