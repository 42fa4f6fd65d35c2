// Which lemmas rest on which. A lemma rests on those that its proof names, and on all that they
// rest on.
import graph
import server/store
import ./library { Lemma }

// The store builds this at each start, so it also covers lemmas that were saved without it.
pub data LemmaIndexes { used: store.Index<Text> }

pub LemmaIndexes is store.Indexes<Text, Lemma> {
  fn add_keys(edit self, _name: Text, lemma: Lemma) {
    for used in lemma.lemmas_used() { @used.add(used) }
  }
}

pub type Lemmas = store.Table<Text, Lemma, store.InMemory, LemmaIndexes>

// The lemmas that this one's proof names.
pub fn used_by(lemmas: Lemmas, name: Text) -> List<Text> {
  lemmas.read(name, lemma => copy lemma.lemmas_used())
    else panic("a proof names only stored lemmas")
}

// The lemmas whose proofs name this one.
fn users_of(lemmas: Lemmas, name: Text) -> List<Text> {
  lemmas.all_with_key(it => it.used, name).keys()
}

// The named lemma, and all that it rests on.
pub fn with_supports(lemmas: Lemmas, name: Text) -> Set<Text> {
  graph.reachable([name], user => used_by(lemmas, user))
}

// The named lemmas, and all that rest on them.
pub fn with_dependents(lemmas: Lemmas, names: [Text]) -> Set<Text> {
  graph.reachable(names, used => users_of(lemmas, used))
}
