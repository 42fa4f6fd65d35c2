// Carries out a request. A write gets its reply only once it's on disk.
import cores
import tasks
import server/saved_state
import ./candidates
import ./derivations { Derivation }
import ./library { database, Lemma, Library }
import ./protocol { Request, SessionRequest }
import ./refusal { Refusal }
import ./replies
import ./saving
import ./search
import ./sessions { Session }
import ./terms { Generation, is_fresh, Term }
import ./tracing

const max_work_time = 30s

// The store gave this request that library.
spec fn is_from_store(saved: Library) -> Bool {
  any saved_state.Database<Library>.state(_) returned state { identical(state.value, saved) }
}

// Returns the reply, without its last newline.
pub fn run_line(edit session: Session?, line: Str) -> Text {
  // After any GOAL, the only derivation that's left to commit is the one that it states.
  claim if protocol.is_goal(line) {
    if fails {
      session is none
    } else {
      any protocol.parse(parsed) returned request {
        parsed == line and request is :goal(statement) and session == Session(statement)
      }
    }
  }

  // Any other line that's refused leaves the session as it was.
  claim if fails and not protocol.is_goal(line) { identical(session, old session) }

  // A COMMIT may already be on its way, and mustn't store the earlier theorem if this is mistyped.
  if protocol.is_goal(line) { session = none }
  run(edit session, protocol.parse(line))
}

fn run(edit session: Session?, request: Request) -> Text {
  // A parsed request that's refused, or that's only about the library, leaves the session alone.
  claim if fails or not (request is :goal(_) | :in_session(_)) { identical(session, old session) }

  // ADD is confirmed only once the store has saved that statement under that name.
  claim if succeeds and request is :add(name, statement) {
    Library.assume(_, name, statement) returned _ and saved_state.Database.change returned _
  }

  // No lemma is stored but what an ADD states, or what the session of a COMMIT has finished.
  claim before saved_state.Database.change {
    request is :add(_, _) | :set_withdrawn(_, _) | :in_session(:commit(_))
  }

  claim before Library.assume(_, name, statement) { request == :add(name, statement) }
  claim before Library.commit(_, name, theorem, _) {
    request == :in_session(:commit(name))
      and old session is some(started)
      and started.current().goals.is_empty()
      and theorem == started.current().finish()
  }

  // Only WITHDRAW and RESTORE do those things, and they're confirmed only once they're saved.
  claim before Library.set_withdrawn(_, name, is_withdrawn) {
    request == :set_withdrawn(name, is_withdrawn)
  }

  claim if succeeds and request is :set_withdrawn(_, _) {
    saved_state.Database.change returned _
      and any Library.set_withdrawn returned changed { result == replies.changed(changed.size) }
  }

  claim if succeeds and request is :show(name) {
    any show(shown, asked) returned reply {
      is_from_store(shown) and asked == name and reply == result
    }
  }

  claim if succeeds and request is :related(relation, name, from) {
    any tracing.list(traced, sought, asked, start, _) returned page {
      is_from_store(traced)
        and (sought, asked, start) == (relation, name, from)
        and result == replies.listing(relation, page)
    }
  }

  claim if succeeds and request is :find(goal, from) { find(goal, _, from) returned result }
  claim if request is :goal(statement) { succeeds and session == Session(statement) }

  // A session's command runs on the caller's own session, and what it does there is kept.
  claim before run_in_session(started, _) { identical(old session, some(started)) }
  claim if succeeds and request is :in_session(inner) {
    any run_in_session(ended, asked) returned reply {
      asked == inner and reply == result and identical(session, some(ended))
    }
  }

  match request {
    :add(name, statement) => {
      saving.assume(name, statement)
      replies.added
    }
    :show(name) => show(database.state().value, name)
    :find(goal, from) => find(goal, goal.fresh_generation(), from)
    :related(relation, name, from) => {
      saved = database.state()
      replies.listing(relation, take_turns(() => tracing.list(saved.value, relation, name, from)))
    }
    :set_withdrawn(name, is_withdrawn) => replies.changed(saving.set_withdrawn(name, is_withdrawn))
    :goal(statement) => {
      started = Session(statement)
      session = started
      replies.progress(started)
    }
    :in_session(inner) => {
      edit started = session else fail Refusal.no_session
      run_in_session(edit started, inner)
    }
  }
}

fn show(saved: Library, name: Text) -> Text {
  claim if succeeds and saved.standings.state(name) == :suspended {
    saved.lemmas.row(name) is some(stored) and any tracing.causes(traced, asked) returned found {
      identical(traced, saved)
        and asked == name
        and result == replies.suspended_lemma(name, stored, found)
    }
  }

  lemma = saved.lemma(name)
  match saved.standings.state(name) {
    :standing => replies.standing_lemma(name, lemma)
    :withdrawn => replies.withdrawn_lemma(name, lemma)
    :suspended =>
      replies.suspended_lemma(name, lemma, take_turns(() => tracing.causes(saved, name)))
  }
}

fn run_in_session(edit session: Session, request: SessionRequest) -> Text {
  spec earlier = old session
  claim if fails or request is :goals | :search(_, _) | :commit(_) { identical(session, earlier) }

  // Each command acts on the goal, the lemma, the hypothesis or the savepoint that it names.
  claim if succeeds and request is :search(at, from) {
    earlier.current().goals.get(at) is some(goal) and find(goal, _, from) returned result
  }

  claim if succeeds and request is :apply(name, at) {
    any Library.lemma(saved, asked) returned stored {
      is_from_store(saved)
        and asked == name
        and saved.is_standing(name)
        and session.is_step_from(earlier, earlier.current().apply(stored.statement, at).after, name)
    }
  }

  claim if succeeds and request is :use(hypothesis_at, at) {
    session.is_step_from(earlier, earlier.current().use_hypothesis(hypothesis_at, at).after, none)
  }

  claim if succeeds and request is :back(to) {
    session.steps() == (to else (earlier.steps() - 1))
      and session.savepoints.is_prefix_of(earlier.savepoints)
  }

  claim if succeeds and request is :commit(name) { commit(earlier, name) returned result }

  // A step's reply has that step's own substitution.
  claim if succeeds {
    (every Derivation.apply returned step { result == replies.step(step.bindings, session) })
      and every Derivation.use_hypothesis returned step {
        result == replies.step(step.bindings, session)
      }
  }

  derivation = session.current()
  match request {
    :goals => replies.progress(session)
    :search(at, from) => find(derivation.goal(at), derivation.fresh_generation(), from)
    :apply(name, at) => {
      saved = database.state()
      saved.require_standing(name)
      lemma = saved.lemma(name)
      step = take_turns(() => derivation.apply(lemma.statement, at))
      session.advance(step.after, lemma: name)
      replies.step(step.bindings, session)
    }
    :use(hypothesis_at, at) => {
      step = take_turns(() => derivation.use_hypothesis(hypothesis_at, at))
      session.advance(step.after)
      replies.step(step.bindings, session)
    }
    :back(to) => {
      session.go_back(to else (session.steps() - 1))
      replies.progress(session)
    }
    :commit(name) => commit(session, name)
  }
}

fn commit(session: Session, name: Text) -> Text {
  // Nothing is saved while the session has an open goal.
  claim if not session.current().goals.is_empty() { saved_state.Database.change never called }

  // COMMIT is confirmed only once the store has saved this session's theorem under that name.
  claim before Library.commit(_, saved_name, saved_theorem, saved_lemmas) {
    saved_name == name
      and saved_theorem == session.current().finish()
      and saved_lemmas == session.lemmas_used()
  }

  claim if succeeds {
    Library.commit returned _ and saved_state.Database.change returned _
  }

  theorem = session.current().finish()
  lemmas_used = session.lemmas_used()
  saving.commit(name, theorem, lemmas_used)

  // The reply isn't read from the store, where another connection may have withdrawn it already.
  replies.standing_lemma(name, Lemma { statement: theorem.statement, origin: :proved(lemmas_used) })
}

fn find(goal: Term, generation: Generation, from: Text) -> Text {
  proved require is_fresh(generation, goal)
  claim if succeeds {
    any search.find(searched, sought, _, start, _, _) returned page {
      is_from_store(searched) and sought == goal and start == from and result == replies.page(page)
    }
  }

  // A search that has got past its start isn't refused, or asking again would never get further.
  claim if fails {
    every search.try_lemma(_, tried) returned _ { tried == from }
  }

  saved = database.state()
  max_listed = candidates.max_listed_now(saved.value)
  replies.page(tasks.limit_waits(max_work_time, () => {
    search.find(saved.value, goal, generation, from, max_listed: max_listed)
  }))
}

// Runs work that may be long, while the other sessions carry on.
fn take_turns<T: Copy + Owned, E: Copy>(work: pure fn() -> T fails E allowing tasks.Pauses) -> T {
  tasks.limit_waits(max_work_time, () => cores.compute(work)) else fail Refusal.timed_out
}
