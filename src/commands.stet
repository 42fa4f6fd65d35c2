// Carries out a request. A write gets its reply only once it's on disk.
import cores
import tasks
import server/rules
import server/saved_state
import ./library { database }
import ./protocol { Request, SessionRequest }
import ./refusal { Refusal }
import ./replies
import ./search
import ./sessions { Session }
import ./terms { Generation, is_fresh, Term }

const max_work_time = 30s

// Returns the reply, without its last newline.
pub fn run(edit session: Session?, request: Request) -> Text {
  match request {
    :add(name, statement) => {
      database.change(rules.no_caller(), (saved, _) => saved.assume(name, statement))
      "OK"
    }
    :show(name) => replies.lemma(name, database.state().lemma(name))
    :find(goal, from) => find(goal, goal.fresh_generation(), from)
    :goal(statement) => {
      started = Session(statement)
      session = started
      replies.progress(started)
    }
    :in_session(inner) => {
      edit started = session else fail Refusal.no_session
      run_in_session(edit started, inner)
    }
  }
}

fn run_in_session(edit session: Session, request: SessionRequest) -> Text {
  derivation = session.current()
  match request {
    :goals => replies.progress(session)
    :search(at, from) => find(derivation.goal(at), derivation.fresh_generation(), from)
    :apply(name, at) => {
      lemma = database.state().lemma(name)
      step = take_turns(() => derivation.apply(lemma.statement, at))
      session.advance(step.after, lemma: name)
      replies.step(step.bindings, session)
    }
    :use(hypothesis_at, at) => {
      step = take_turns(() => derivation.use_hypothesis(hypothesis_at, at))
      session.advance(step.after)
      replies.step(step.bindings, session)
    }
    :back(to) => {
      session.go_back(to else (session.steps() - 1))
      replies.progress(session)
    }
    :commit(name) => commit(session, name)
  }
}

fn commit(session: Session, name: Text) -> Text {
  // Nothing is saved while the session has an open goal.
  claim if not session.current().goals.is_empty() { saved_state.Database.change never called }

  theorem = session.current().finish()
  lemmas_used = session.lemmas_used()
  database.change(rules.no_caller(), (saved, _) => saved.commit(name, theorem, lemmas_used))
  replies.lemma(name, database.state().lemma(name))
}

fn find(goal: Term, generation: Generation, from: Text) -> Text {
  proved require is_fresh(generation, goal)

  saved = database.state()
  take_turns(() => replies.page(search.find(saved.value, goal, generation, from)))
}

// Runs work that may be long, while the other sessions carry on.
fn take_turns<T: Copy + Owned, E: Copy>(work: pure fn() -> T fails E allowing tasks.Pauses) -> T {
  tasks.limit_waits(max_work_time, () => cores.compute(work)) else fail Refusal.timed_out
}
