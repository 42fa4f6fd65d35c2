// Which lemmas rest on which. A lemma rests on those that its proof names, and on all that they
// rest on.
part proofs/dependencies

import server/store
import ./library { Lemma }

// The store builds this at each start, so it also covers lemmas that were saved without it.
pub data LemmaIndexes { used: store.Index<Text> }

pub LemmaIndexes is store.Indexes<Text, Lemma> {
  fn add_keys(edit self, _name: Text, lemma: Lemma) {
    claim every name: Text {
      @used.has(name) == ((old @used).has(name) or lemma.lemmas_used().has(name))
    }

    for used in lemma.lemmas_used() { @used.add(used) }
  }
}

pub type Lemmas = store.Table<Text, Lemma, store.InMemory, LemmaIndexes>

// The proof of `user` names `used`.
pub spec fn cites(lemmas: Lemmas, user: Text, used: Text) -> Bool {
  lemmas.row(user) is some(lemma) and lemma.origin is :proved(names) and names.has(used)
}

// Unlike an Int, this has no limit.
pub spec data Depth { steps: Int }

pub spec fn rests_within(lemmas: Lemmas, name: Text, base: Text, depth: Depth) -> Bool {
  decreases depth.steps

  depth.steps > 0 and any used: Text {
    cites(lemmas, name, used)
      and (used == base or rests_within(lemmas, used, base, Depth { steps: depth.steps - 1 }))
  }
}

pub spec fn rests_on(lemmas: Lemmas, name: Text, base: Text) -> Bool {
  any depth: Depth { rests_within(lemmas, name, base, depth) }
}

pub spec fn reaches(lemmas: Lemmas, name: Text, base: Text) -> Bool {
  name == base or rests_on(lemmas, name, base)
}

// Proofs name only stored lemmas, and no lemma rests on itself.
pub spec fn is_well_founded(lemmas: Lemmas) -> Bool {
  (every user: Text {
    every used: Text {
      if cites(lemmas, user, used) { lemmas.row(used) is not none }
    }
  }) and every name: Text { not rests_on(lemmas, name, name) }
}

// The lemmas that this one's proof names.
pub fn used_by(lemmas: Lemmas, name: Text) -> List<Text> {
  claim every used: Text { result.has(used) == cites(lemmas, name, used) }

  lemmas.read(name, lemma => copy lemma.lemmas_used())
    else panic("a proof names only stored lemmas")
}

// The lemmas whose proofs name this one.
fn users_of(lemmas: Lemmas, name: Text) -> List<Text> {
  claim every user: Text { result.has(user) == cites(lemmas, user, name) }

  lemmas.all_with_key(it => it.used, name).keys()
}

// The named lemma, and all that it rests on.
pub fn with_supports(lemmas: Lemmas, name: Text) -> Set<Text> {
  claim every other: Text { result.has(other) == reaches(lemmas, name, other) }

  walk(lemmas, [name], is_downward: true)
}

// The named lemmas, and all that rest on them.
pub fn with_dependents(lemmas: Lemmas, names: [Text]) -> Set<Text> {
  claim every other: Text {
    result.has(other) == any name in names { reaches(lemmas, other, name) }
  }

  walk(lemmas, names, is_downward: false)
}

spec fn leads(lemmas: Lemmas, start: Text, end: Text, is_downward: Bool) -> Bool {
  if is_downward { reaches(lemmas, start, end) } else { reaches(lemmas, end, start) }
}

// This is graph.reachable, whose claims don't cover a step that may panic, as reading an index may.
fn walk(lemmas: Lemmas, starts: [Text], is_downward: Bool) -> Set<Text> {
  claim every name: Text {
    if result.has(name) {
      any start in starts { leads(lemmas, start, name, is_downward) }
    }
  }

  claim every name: Text {
    every start in starts {
      if leads(lemmas, start, name, is_downward) { result.has(name) }
    }
  } by {
    resting_crosses(lemmas, result, start, name)
    resting_crosses(lemmas, result, name, start)
  }

  var found = Set.of(starts), done: Size = 0
  while done < found.size {
    invariant done <= found.size and every start in starts { found.has(start) }

    // All that it has found can be reached from a start.
    invariant every name: Text {
      if found.has(name) {
        any start in starts { leads(lemmas, start, name, is_downward) }
      }
    }

    invariant every at in 0..done {
      every name: Text {
        if is_step(lemmas, found.key_at(at), name, is_downward) { found.has(name) }
      }
    }

    next = copy found.key_at(done)
    prove every name: Text {
      every start in starts {
        if leads(lemmas, start, next, is_downward) and is_step(lemmas, next, name, is_downward) {
          leads(lemmas, start, name, is_downward)
        }
      }
    } by {
      leads_on(lemmas, start, next, name, is_downward)
    }

    found.extend(if is_downward { used_by(lemmas, next) } else { users_of(lemmas, next) })
    done += 1
  }

  found
}
