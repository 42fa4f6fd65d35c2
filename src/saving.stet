// Makes each change to the library and saves it, or refuses it if the server has no room.
//
// A full library takes no new lemma and no first proof. It takes a repair while the store has room,
// and a withdrawal or a restoration may use even the store's reserve.
import error
import serving
import tasks
import server/rules
import server/saved_state
import ./derivations { Theorem }
import ./library { CommitKind, database, Library }
import ./terms { Statement }

// The library is full once it takes this much of the memory limit. From 75%, the store refuses a
// withdrawal that suspends more than a few dozen lemmas. Stopping short of that leaves room for one
// that suspends thousands.
const max_memory_percent = 74

// Every error.Error has an HTTP status, though no client of ours sees it.
const insufficient_storage = 507

pub fn assume(name: Text, statement: Statement) {
  save_lemma(saved => {
    saved.assume(name, statement)
    :new_lemma
  })
}

pub fn commit(name: Text, theorem: Theorem, lemmas_used: List<Text>) {
  save_lemma(saved => saved.commit(name, theorem, lemmas_used))
}

// Returns how many lemmas' states changed.
pub fn set_withdrawn(name: Text, is_withdrawn: Bool) -> Size {
  save((saved, tx) => {
    tx.allow_when_full()
    saved.set_withdrawn(name, is_withdrawn).size
  })
}

inline fn save_lemma<E: Copy + Owned>(store_lemma: pure fn(edit Library) -> CommitKind fails E) {
  // A change can't measure memory, so that's done before it starts.
  is_full = serving.lasts_past(max_memory_percent, 0)
  save((saved, _) => {
    // The library goes first, so that its own refusals, such as name_taken, are given even when
    // it's full. Failing afterward is safe, because the store discards a change that fails.
    kind = store_lemma(edit saved)
    if is_full and kind != :repair { fail no_room_error() }
  })
}

// This has the status and the cause of the store's own refusal, so the two get the same reply.
fn no_room_error() -> error.Error {
  error.new_with_cause(
    insufficient_storage,
    "the memory that's left is kept for withdrawals",
    :no_memory,
  )
}

// If working out the change takes too much memory, that stops just the change and not its session.
inline fn save<T: Copy + Owned, E: Copy + Owned>(change: saved_state.Edit<Library, T, E>) -> T {
  tasks.isolated(() => database.change(rules.no_caller(), change))
}
