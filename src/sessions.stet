// One client's attempt at a proof, with a savepoint for each step.
import ./derivations { Derivation }
import ./refusal { Refusal }
import ./terms { Statement }

// The most symbols in all of a session's savepoints, which limits its memory.
const max_total_size = 250_000

// `lemma` is the one whose use led here, if any. `total_size` counts this derivation and those of
// the earlier savepoints.
pub data Savepoint { derivation: Derivation, lemma: Text?, total_size: Int }

// Savepoint n has the derivation as it was after n steps.
pub type Session { pub readonly savepoints: List<Savepoint> } where not savepoints.is_empty()

pub fn Session.new(statement: Statement) -> Session {
  claim result.savepoints is [first]
    and first.derivation == Derivation(statement)
    and first.lemma is none

  derivation = Derivation(statement)
  Session { savepoints: [Savepoint { total_size: derivation.size(), derivation, lemma: none }] }
}

pub fn Session.steps(self) -> Size { @savepoints.size - 1 }

pub fn Session.current(self) -> read Derivation {
  claim @savepoints.last()?.derivation == result

  @savepoints[@steps()].derivation
}

// Each lemma that the current derivation applies, in the order of first use.
pub fn Session.lemmas_used(self) -> List<Text> {
  claim every name: Text {
    result.has(name) == any savepoint in @savepoints { savepoint.lemma == name }
  }

  Set.of(@savepoints.filter_map(savepoint => savepoint.lemma)).keys()
}

// This is `earlier` with one more savepoint, which `lemma` led to.
pub spec fn Session.is_step_from(
  self,
  earlier: Session,
  derivation: Derivation,
  lemma: Text?,
) -> Bool {
  @savepoints[..@steps()] == earlier.savepoints
    and @current() == derivation
    and @savepoints[@steps()].lemma == lemma
}

pub fn Session.advance(edit self, derivation: Derivation, lemma: Text? = none) {
  // A step leaves the earlier savepoints alone, and one that's refused changes nothing.
  claim if succeeds { @is_step_from(old self, derivation, lemma) }
  claim if fails { self == old self }

  total_size = @savepoints[@steps()].total_size + derivation.size()
  if total_size > max_total_size { fail Refusal.too_many_steps }
  @savepoints.push(Savepoint { derivation, lemma, total_size })
}

pub fn Session.go_back(edit self, to: Int) {
  // Going back restores that savepoint exactly, and drops only the later ones.
  claim succeeds == (0 <= to < old @savepoints.size)
  claim if succeeds {
    @current() == (old @savepoints)[to].derivation and @savepoints == (old @savepoints)[..to + 1]
  }

  claim if fails { self == old self }

  if not (0 <= to <= @steps()) { fail Refusal.no_savepoint }
  @savepoints.truncate(to + 1)
}
