// Saves a change to the library, or refuses it if the server has no room.
import error
import serving
import tasks
import server/rules
import server/saved_state
import ./library { database, Library }

// From 75%, the store refuses a withdrawal that suspends more than a few dozen lemmas. So new
// lemmas stop short of that, and leave room for one that suspends thousands.
const max_memory_percent = 74

pub fn has_room_for_lemmas() -> Bool { not serving.lasts_past(max_memory_percent, 0) }

pub fn memory_is_full() -> error.Error {
  error.new_with_cause(507, "the memory that's left is kept for withdrawals", :no_memory)
}

// If working out the change takes too much memory, that stops just the change and not its session.
pub inline fn save<T: Copy + Owned, E: Copy + Owned>(change: saved_state.Edit<Library, T, E>) -> T {
  tasks.isolated(() => database.change(rules.no_caller(), change))
}
