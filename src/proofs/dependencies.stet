// Why the walks find just what rests on what, and how one new proof changes that.
part of dependencies

proof fn citing_is_resting(lemmas: Lemmas, user: Text, used: Text, base: Text) {
  claim if cites(lemmas, user, used) and reaches(lemmas, used, base) {
    rests_on(lemmas, user, base)
  }

  prove if cites(lemmas, user, base) { rests_within(lemmas, user, base, Depth { steps: 1 }) }
  prove every depth: Depth {
    if cites(lemmas, user, used) and rests_within(lemmas, used, base, depth) {
      rests_within(lemmas, user, base, Depth { steps: depth.steps + 1 })
    }
  }
}

// This is the definition in README.md.
pub proof fn rests_through_proof(lemmas: Lemmas, name: Text, base: Text) {
  claim rests_on(lemmas, name, base)
    == any used: Text { cites(lemmas, name, used) and reaches(lemmas, used, base) }

  prove every used: Text {
    if cites(lemmas, name, used) and reaches(lemmas, used, base) { rests_on(lemmas, name, base) }
  } by {
    citing_is_resting(lemmas, name, used, base)
  }
}

proof fn is_transitive_within(lemmas: Lemmas, name: Text, middle: Text, base: Text, depth: Depth) {
  require rests_within(lemmas, name, middle, depth) and reaches(lemmas, middle, base)
  decreases depth.steps
  claim rests_on(lemmas, name, base)

  lower = Depth { steps: depth.steps - 1 }
  prove every used: Text {
    if rests_within(lemmas, used, middle, lower) { rests_on(lemmas, used, base) }
  } by {
    is_transitive_within(lemmas, used, middle, base, lower)
  }

  rests_through_proof(lemmas, name, base)
}

pub proof fn is_transitive(lemmas: Lemmas, name: Text, middle: Text, base: Text) {
  claim if rests_on(lemmas, name, middle) and reaches(lemmas, middle, base) {
    rests_on(lemmas, name, base)
  }

  prove every depth: Depth {
    if rests_within(lemmas, name, middle, depth) and reaches(lemmas, middle, base) {
      rests_on(lemmas, name, base)
    }
  } by {
    is_transitive_within(lemmas, name, middle, base, depth)
  }
}

// ## Walks

// Some proof in the set names a lemma outside it, or if `is_inside` is false, the other way round.
spec fn is_crossed(lemmas: Lemmas, set: Set<Text>, is_inside: Bool) -> Bool {
  any user: Text {
    any used: Text {
      cites(lemmas, user, used) and set.has(user) == is_inside and set.has(used) != is_inside
    }
  }
}

proof fn chain_crosses(lemmas: Lemmas, set: Set<Text>, name: Text, base: Text, depth: Depth) {
  require rests_within(lemmas, name, base, depth) and set.has(name) != set.has(base)
  decreases depth.steps
  claim is_crossed(lemmas, set, set.has(name))

  lower = Depth { steps: depth.steps - 1 }
  prove every used: Text {
    if rests_within(lemmas, used, base, lower) and set.has(used) != set.has(base) {
      is_crossed(lemmas, set, set.has(used))
    }
  } by {
    chain_crosses(lemmas, set, used, base, lower)
  }
}

proof fn resting_crosses(lemmas: Lemmas, set: Set<Text>, name: Text, base: Text) {
  claim if rests_on(lemmas, name, base) and set.has(name) != set.has(base) {
    is_crossed(lemmas, set, set.has(name))
  }

  prove every depth: Depth {
    if rests_within(lemmas, name, base, depth) and set.has(name) != set.has(base) {
      is_crossed(lemmas, set, set.has(name))
    }
  } by {
    chain_crosses(lemmas, set, name, base, depth)
  }
}

spec fn is_step(lemmas: Lemmas, start: Text, end: Text, is_downward: Bool) -> Bool {
  if is_downward { cites(lemmas, start, end) } else { cites(lemmas, end, start) }
}

proof fn leads_on(lemmas: Lemmas, start: Text, middle: Text, end: Text, is_downward: Bool) {
  require leads(lemmas, start, middle, is_downward) and is_step(lemmas, middle, end, is_downward)
  claim leads(lemmas, start, end, is_downward)

  if is_downward { is_transitive(lemmas, start, middle, end) }
}

// ## A new proof

pub spec fn differ_only_at(before: Lemmas, after: Lemmas, name: Text) -> Bool {
  every user: Text {
    every used: Text {
      user == name or cites(before, user, used) == cites(after, user, used)
    }
  }
}

proof fn chain_is_kept(
  before: Lemmas,
  after: Lemmas,
  name: Text,
  top: Text,
  base: Text,
  depth: Depth,
) {
  require differ_only_at(before, after, name) and rests_within(after, top, base, depth)
  decreases depth.steps
  claim rests_on(before, top, base)
    or (reaches(before, top, name) and reaches(after, top, name) and rests_on(after, name, base))

  lower = Depth { steps: depth.steps - 1 }
  if top != name {
    prove every used: Text {
      if cites(after, top, used) and (used == base or rests_within(after, used, base, lower)) {
        rests_on(before, top, base)
          or (reaches(before, top, name)
            and reaches(after, top, name)
            and rests_on(after, name, base))
      }
    } by {
      if used != base { chain_is_kept(before, after, name, used, base, lower) }
      citing_is_resting(before, top, used, base)
    }
  }
}

// If `top` has come to rest on `base`, that's by way of the lemma whose proof changed.
pub proof fn resting_is_kept(before: Lemmas, after: Lemmas, name: Text, top: Text, base: Text) {
  require differ_only_at(before, after, name)

  spec is_kept = rests_on(before, top, base)
    or (reaches(before, top, name) and reaches(after, top, name) and rests_on(after, name, base))
  claim if rests_on(after, top, base) { is_kept }

  prove every depth: Depth {
    if rests_within(after, top, base, depth) { is_kept }
  } by {
    chain_is_kept(before, after, name, top, base, depth)
  }
}

pub proof fn stays_well_founded(before: Lemmas, after: Lemmas, name: Text) {
  require differ_only_at(before, after, name) and is_well_founded(before)
  require every used: Text {
    if cites(after, name, used) { not reaches(before, used, name) }
  }

  claim every other: Text { not rests_on(after, other, other) }

  prove every used: Text {
    if cites(after, name, used) { not reaches(after, used, name) }
  } by {
    resting_is_kept(before, after, name, used, name)
  }

  // A new cycle would have to pass through the new proof.
  prove not rests_on(after, name, name) by { rests_through_proof(after, name, name) }
  prove every other: Text { not rests_on(after, other, other) } by {
    resting_is_kept(before, after, name, other, other)
    is_transitive(after, name, other, name)
  }
}

proof fn chain_ends_in_store(lemmas: Lemmas, name: Text, base: Text, depth: Depth) {
  require is_well_founded(lemmas) and lemmas.row(base) is none
  decreases depth.steps
  claim not rests_within(lemmas, name, base, depth)

  lower = Depth { steps: depth.steps - 1 }
  if depth.steps > 0 {
    prove every used: Text { not rests_within(lemmas, used, base, lower) } by {
      chain_ends_in_store(lemmas, used, base, lower)
    }
  }
}

pub proof fn rests_only_on_stored(lemmas: Lemmas, name: Text, base: Text) {
  require is_well_founded(lemmas) and lemmas.row(base) is none
  claim not rests_on(lemmas, name, base)

  prove every depth: Depth { not rests_within(lemmas, name, base, depth) } by {
    chain_ends_in_store(lemmas, name, base, depth)
  }
}
