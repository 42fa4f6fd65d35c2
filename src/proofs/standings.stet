// Why it's enough to look again at one lemma and those that rest on it.
part of standings

spec fn Standings.cites_non_standing(self, lemmas: Lemmas, name: Text) -> Bool {
  any used: Text {
    cites(lemmas, name, used) and (@is_withdrawn(used) or @is_undermined(used))
  }
}

proof fn chain_is_marked(
  standings: Standings,
  lemmas: Lemmas,
  name: Text,
  base: Text,
  depth: Depth,
) {
  require every user: Text {
    if standings.cites_non_standing(lemmas, user) { standings.is_undermined(user) }
  }

  require standings.is_withdrawn(base) and rests_within(lemmas, name, base, depth)
  decreases depth.steps
  claim standings.is_undermined(name)

  lower = Depth { steps: depth.steps - 1 }
  prove every used: Text {
    if rests_within(lemmas, used, base, lower) { standings.is_undermined(used) }
  } by {
    chain_is_marked(standings, lemmas, used, base, lower)
  }
}

pub proof fn withdrawal_spreads(standings: Standings, lemmas: Lemmas, top: Text, name: Text) {
  claim if reaches(lemmas, top, name) and standings.rests_on_withdrawn(lemmas, name) {
    standings.rests_on_withdrawn(lemmas, top)
  }

  prove every base: Text {
    if reaches(lemmas, top, name) and rests_on(lemmas, name, base) { rests_on(lemmas, top, base) }
  } by {
    dependencies.is_transitive(lemmas, top, name, base)
  }
}

proof fn review_is_right(
  before: Standings,
  cleared: Standings,
  after: Standings,
  lemmas: Lemmas,
  name: Text,
  starts: [Text],
) {
  require identical(before.withdrawn, after.withdrawn)
    and identical(cleared.withdrawn, after.withdrawn)
  require every other: Text {
    cleared.is_undermined(other)
      == (before.is_undermined(other) and not reaches(lemmas, other, name))
  }

  require every other: Text {
    if starts.has(other) {
      reaches(lemmas, other, name) and cleared.cites_non_standing(lemmas, other)
    }
  }

  require every other: Text {
    if reaches(lemmas, other, name) and cleared.cites_non_standing(lemmas, other) {
      starts.has(other)
    }
  }

  require every other: Text {
    after.is_undermined(other)
      == (cleared.is_undermined(other) or any start in starts { reaches(lemmas, other, start) })
  }

  claim every other: Text {
    reaches(lemmas, other, name) or after.is_undermined(other) == before.is_undermined(other)
  }

  claim if before.is_current_apart_from(lemmas, name) { after.is_current(lemmas) }

  prove every other: Text {
    every start in starts {
      if reaches(lemmas, other, start) { reaches(lemmas, other, name) }
    }
  } by {
    dependencies.is_transitive(lemmas, other, start, name)
  }

  if not before.is_current_apart_from(lemmas, name) { return }

  // Each mark is deserved.
  prove every other: Text {
    before.rests_on_withdrawn(lemmas, other) == after.rests_on_withdrawn(lemmas, other)
  }

  prove every user: Text {
    every used: Text {
      if cites(lemmas, user, used)
          and (after.is_withdrawn(used) or after.rests_on_withdrawn(lemmas, used)) {
        after.rests_on_withdrawn(lemmas, user)
      }
    }
  } by {
    dependencies.rests_through_proof(lemmas, user, used)
    withdrawal_spreads(after, lemmas, user, used)
  }

  prove every start in starts { after.rests_on_withdrawn(lemmas, start) }

  // None is missing, since a mark passes to each proof that names its lemma.
  prove every user: Text {
    if after.cites_non_standing(lemmas, user) { after.is_undermined(user) }
  } by {
    prove every start in starts {
      every used: Text {
        if cites(lemmas, user, used) and reaches(lemmas, used, start) {
          reaches(lemmas, user, start)
        }
      }
    }
  }

  prove every other: Text {
    every base: Text {
      every depth: Depth {
        if after.is_withdrawn(base) and rests_within(lemmas, other, base, depth) {
          after.is_undermined(other)
        }
      }
    }
  } by {
    chain_is_marked(after, lemmas, other, base, depth)
  }
}

// A lemma gets a proof from standing ones. If it's new or suspended, none of those can rest on it.
pub proof fn new_proof_is_safe(standings: Standings, before: Lemmas, after: Lemmas, name: Text) {
  require dependencies.differ_only_at(before, after, name)
  require dependencies.is_well_founded(before) and standings.is_current(before)
  require before.row(name) is none or standings.state(name) == :suspended or every used: Text {
    if cites(after, name, used) { not reaches(before, used, name) }
  }

  require every used: Text {
    if cites(after, name, used) {
      before.row(used) is not none and standings.state(used) == :standing
    }
  }

  claim every other: Text { not rests_on(after, other, other) }
  claim standings.is_current_apart_from(after, name)

  prove every used: Text {
    if cites(after, name, used) { not reaches(before, used, name) }
  } by {
    if before.row(name) is none {
      dependencies.rests_only_on_stored(before, used, name)
    } else {
      withdrawal_spreads(standings, before, used, name)
    }
  }

  dependencies.stays_well_founded(before, after, name)
  prove every other: Text {
    every base: Text {
      reaches(after, other, name) or rests_on(before, other, base) == rests_on(after, other, base)
    }
  } by {
    dependencies.resting_is_kept(before, after, name, other, base)
    dependencies.resting_is_kept(after, before, name, other, base)
  }
}

// A lemma that's new, or standing and assumed, gets a proof from standing ones. So nothing comes to
// rest on a withdrawn lemma or stops resting on one, and there's nothing to review.
pub proof fn states_are_kept(standings: Standings, before: Lemmas, after: Lemmas, name: Text) {
  require dependencies.differ_only_at(before, after, name)
  require dependencies.is_well_founded(before) and standings.is_current(before)
  require every used: Text { not cites(before, name, used) }
  require before.row(name) is none or every used: Text {
    if cites(after, name, used) { not reaches(before, used, name) }
  }

  require every used: Text {
    if cites(after, name, used) {
      before.row(used) is not none and standings.state(used) == :standing
    }
  }

  claim every other: Text { not rests_on(after, other, other) }
  claim standings.is_current(after)

  new_proof_is_safe(standings, before, after, name)
  prove every base: Text {
    if rests_on(after, name, base) { not standings.is_withdrawn(base) }
  } by {
    dependencies.rests_through_proof(after, name, base)
  }

  prove every other: Text {
    every base: Text {
      if standings.is_withdrawn(base) {
        rests_on(before, other, base) == rests_on(after, other, base)
      }
    }
  } by {
    dependencies.resting_is_kept(before, after, name, other, base)
    dependencies.resting_is_kept(after, before, name, other, base)
  }
}
