// Carries out a request. A write gets its reply only once it's on disk.
import cores
import tasks
import server/rules
import ./library { database }
import ./protocol { Request }
import ./refusal { Refusal }
import ./replies
import ./search
import ./terms { Generation, Term }

const max_work_time = 30s

// Returns the reply, without its last newline.
pub fn run(request: Request) -> Text {
  match request {
    :add(name, statement) => {
      database.change(rules.no_caller(), (saved, _) => saved.assume(name, statement))
      "OK"
    }
    :show(name) => replies.lemma(name, database.state().lemma(name))
    :find(goal, from) => find(goal, goal.fresh_generation(), from)
  }
}

fn find(goal: Term, generation: Generation, from: Text) -> Text {
  saved = database.state()
  take_turns(() => replies.page(search.find(saved.value, goal, generation, from)))
}

// Runs work that may be long, while the other sessions carry on.
fn take_turns<T: Copy + Owned, E: Copy>(work: pure fn() -> T fails E allowing tasks.Pauses) -> T {
  tasks.limit_waits(max_work_time, () => cores.compute(work)) else fail Refusal.timed_out
}
