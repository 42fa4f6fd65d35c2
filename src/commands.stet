// Carries out a request. A write gets its reply only once it's on disk.
import server/rules
import ./library { database }
import ./protocol { Request }
import ./syntax

// Returns the reply, without its last newline.
pub fn run(request: Request) -> Text {
  match request {
    :add(name, statement) => {
      database.change(rules.no_caller(), (saved, _) => saved.assume(name, statement))
      "OK"
    }
    :show(name) => {
      lemma = database.state().lemma(name)
      "lemma {name} {syntax.statement_text(lemma.statement)}\nOK"
    }
  }
}
