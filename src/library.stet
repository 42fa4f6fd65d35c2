// The saved lemmas, which all sessions share.
import server/saved_state
import server/store
import ./refusal { Refusal }
import ./terms { Statement }

pub data Lemma { statement: Statement }

pub type Library { lemmas: store.Table<Text, Lemma> = store.Table() }

pub Library is store.Tables

pub const database = saved_state.Database<Library>.new()

pub Library is saved_state.Stored {
  fn rules(before: Library, after: Library, edit tx: saved_state.Tx) {
    lemmas_are_fixed = after.lemmas.all_old_rows(before.lemmas, _ => false)
    is_kept = tx.keeps_rule("a lemma is never changed or removed", lemmas_are_fixed)
    proved require is_kept
  }
}

pub fn Library.lemma(self, name: Str) -> Lemma { @lemmas.get(name) else fail Refusal.no_lemma }

// Stores a lemma on its author's word.
pub fn Library.assume(edit self, name: Str, statement: Statement) {
  if statement.has_unknowns() { fail Refusal.has_unknowns }
  if @lemmas.has(name) { fail Refusal.name_taken }
  @lemmas.insert(name, Lemma { statement })
}
