// Which lemmas are withdrawn or suspended. Both are saved, so a search needn't follow any proof.
part proofs/standings

import server/store
import ./dependencies {
  cites, Depth, Lemmas, reaches, rests_on, rests_within, used_by, with_dependents,
}

pub type State = standing | suspended | withdrawn

pub type Standings {
  withdrawn: store.Table<Text, ()> = store.Table(),
  // The lemmas that rest on a withdrawn one, even if they're withdrawn themselves.
  undermined: store.Table<Text, ()> = store.Table(),
}

pub Standings is store.Tables

pub fn Standings.new() -> Standings { Standings {} }

pub spec fn Standings.is_withdrawn(self, name: Text) -> Bool { @withdrawn.row(name) is not none }

spec fn Standings.is_undermined(self, name: Text) -> Bool { @undermined.row(name) is not none }

pub spec fn Standings.rests_on_withdrawn(self, lemmas: Lemmas, name: Text) -> Bool {
  any base: Text { @is_withdrawn(base) and rests_on(lemmas, name, base) }
}

pub spec fn Standings.is_current(self, lemmas: Lemmas) -> Bool {
  every name: Text { @is_undermined(name) == @rests_on_withdrawn(lemmas, name) }
}

// It's current, except perhaps for this lemma and those that rest on it.
pub spec fn Standings.is_current_apart_from(self, lemmas: Lemmas, name: Text) -> Bool {
  every other: Text {
    reaches(lemmas, other, name) or @is_undermined(other) == @rests_on_withdrawn(lemmas, other)
  }
}

// Each lemma has the state that README.md defines, so no standing one rests on a withdrawn one.
pub proof fn states_are_as_defined(standings: Standings, lemmas: Lemmas, name: Text) {
  require standings.is_current(lemmas)
  claim (standings.state(name) == :withdrawn) == standings.is_withdrawn(name)
  claim (standings.state(name) == :suspended)
    == (not standings.is_withdrawn(name) and standings.rests_on_withdrawn(lemmas, name))
  claim every base: Text {
    if standings.state(name) == :standing and rests_on(lemmas, name, base) {
      standings.state(base) != :withdrawn
    }
  }
}

pub fn Standings.state(self, name: Str) -> State {
  if @withdrawn.has(name) { return :withdrawn }
  if @undermined.has(name) { :suspended } else { :standing }
}

// If so, a broad search needn't look up each candidate's state.
pub fn Standings.all_stand(self) -> Bool { @withdrawn.size() == 0 and @undermined.size() == 0 }

// Withdraws or restores a lemma, and returns the lemmas whose states changed.
pub fn Standings.set_withdrawn(
  edit self,
  lemmas: Lemmas,
  name: Text,
  is_withdrawn: Bool,
) -> Set<Text> {
  claim every other: Text {
    @is_withdrawn(other)
      == if other == name { is_withdrawn } else { (old self).is_withdrawn(other) }
  }

  claim every other: Text {
    result.has(other) == (@state(other) != (old self).state(other))
  }

  claim if (old self).is_current(lemmas) { @is_current(lemmas) }

  if @withdrawn.has(name) == is_withdrawn { return Set() }
  before = copy self
  if is_withdrawn { @withdrawn.put(name, ()) } else { @withdrawn.remove(name) }
  @review(lemmas, name).filter(other => @state(other) != before.state(other))
}

// Works out the states again after this lemma was withdrawn, restored or given a new proof. That
// can affect only itself and the lemmas that rest on it, which it returns.
pub fn Standings.review(edit self, lemmas: Lemmas, name: Text) -> ignorable Set<Text> {
  claim if (old self).is_current_apart_from(lemmas, name) { @is_current(lemmas) }
  claim identical(@withdrawn, old @withdrawn) and result.has(name)
  claim every other: Text {
    result.has(other) or @is_undermined(other) == (old self).is_undermined(other)
  }

  affected = with_dependents(lemmas, [name])
  @mark(affected, is_undermined: false)
  spec cleared = self

  still_undermined = @directly_undermined(lemmas, affected)
  @mark(with_dependents(lemmas, still_undermined), is_undermined: true)
  proof review_is_right(old self, cleared, self, lemmas, name, still_undermined)
  affected
}

// Those of the lemmas whose own proofs name one that isn't standing.
fn Standings.directly_undermined(self, lemmas: Lemmas, names: Set<Text>) -> List<Text> {
  claim every name: Text {
    result.has(name) == (names.has(name) and @cites_non_standing(lemmas, name))
  }

  var found = List<Text>()
  for name in names {
    invariant every done: Text {
      found.has(done)
        == (names.has(done) and not _rest.has(done) and @cites_non_standing(lemmas, done))
    }

    if used_by(lemmas, name).any(used => @state(used) != :standing) { found.push(name) }
  }

  found
}

fn Standings.mark(edit self, names: Set<Text>, is_undermined: Bool) {
  claim identical(@withdrawn, old @withdrawn)
  claim every name: Text {
    @is_undermined(name)
      == if names.has(name) { is_undermined } else { (old self).is_undermined(name) }
  }

  for name in names {
    if is_undermined { @undermined.put(name, ()) } else { @undermined.remove(name) }
  }
}
