// Which lemmas are withdrawn or suspended. Both are saved, so a search needn't follow any proof.
import server/store
import ./dependencies { Lemmas, used_by, with_dependents }

pub type State = standing | suspended | withdrawn

pub type Standings {
  withdrawn: store.Table<Text, ()> = store.Table(),
  // The lemmas that rest on a withdrawn one, even if they're withdrawn themselves.
  undermined: store.Table<Text, ()> = store.Table(),
}

pub Standings is store.Tables

pub fn Standings.new() -> Standings { Standings {} }

pub fn Standings.state(self, name: Str) -> State {
  if @withdrawn.has(name) { return :withdrawn }
  if @undermined.has(name) { :suspended } else { :standing }
}

// Withdraws or restores a lemma, and returns the lemmas whose states changed.
pub fn Standings.set_withdrawn(
  edit self,
  lemmas: Lemmas,
  name: Text,
  is_withdrawn: Bool,
) -> Set<Text> {
  if @withdrawn.has(name) == is_withdrawn { return Set() }
  before = copy self
  if is_withdrawn { @withdrawn.put(name, ()) } else { @withdrawn.remove(name) }
  @review(lemmas, name).filter(other => @state(other) != before.state(other))
}

// Works out the states again after this lemma was withdrawn, restored or given a new proof. That
// can affect only itself and the lemmas that rest on it, which it returns.
pub fn Standings.review(edit self, lemmas: Lemmas, name: Text) -> ignorable Set<Text> {
  affected = with_dependents(lemmas, [name])
  for other in affected { @undermined.remove(other) }

  still_undermined =
    affected.keys().filter(other => used_by(lemmas, other).any(used => @state(used) != :standing))
  for other in with_dependents(lemmas, still_undermined) { @undermined.put(other, ()) }
  affected
}
