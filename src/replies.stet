// The text of each reply, which is any lines of data and then OK.
import ./library { Lemma }
import ./search { Page }
import ./sessions { Session }
import ./standings { State }
import ./substitutions { Substitution }
import ./syntax { statement_text, substitution_text, term_text }
import ./tracing { Listing, Relation }

pub fn lemma(name: Str, found: Lemma, state: State, causes: [Text] = []) -> Text {
  origin: Text = match found.origin {
    :assumed => "assumed"
    :proved([]) => "proved"
    :proved(lemmas_used) => "proved {lemmas_used.join(" ")}"
  }

  var output = "lemma {name} {statement_text(found.statement)}\n{origin}\n"
  if state != :standing { output.add("{state.name}\n") }
  if state == :suspended { output.add("because {causes.join(" ")}\n") }
  output + "OK"
}

pub fn changed(count: Int) -> Text { "changed {count}\nOK" }

pub fn page(results: Page) -> Text {
  var output = ""
  for found in results.matches {
    output.add(match found.bindings {
      some(bindings) => line_with("match {found.name}", bindings)
      none => "undecided {found.name}\n"
    })
  }

  if results.next is some(name) { output.add("more {name}\n") }
  output + "OK"
}

pub fn listing(relation: Relation, results: Listing) -> Text {
  var output = ""
  for entry in results.entries {
    output.add("{relation.name} {entry.name} {entry.state.name}\n")
  }

  if results.next is some(name) { output.add("more {name}\n") }
  output + "OK"
}

pub fn progress(session: Session) -> Text {
  derivation = session.current()
  var output = "savepoint {session.steps()} {statement_text(derivation.statement)}\n"
  for at, goal in derivation.goals { output.add("goal {at + 1} {term_text(goal)}\n") }
  output + "OK"
}

pub fn step(bindings: Substitution, session: Session) -> Text {
  line_with("unifier", bindings) + progress(session)
}

fn line_with(start: Str, bindings: Substitution) -> Text {
  if bindings.is_empty() { "{start}\n" } else { "{start} {substitution_text(bindings)}\n" }
}
