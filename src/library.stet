// The saved lemmas and their index, which all sessions share.
import server/saved_state
import server/store
import ./dependencies { is_well_founded, Lemmas, reaches, with_dependents }
import ./derivations { Theorem }
import ./refusal { CircularProof, NotStanding, Refusal }
import ./shapes
import ./standings { new_proof_is_safe, Standings, states_are_kept }
import ./terms { is_closed_statement, Statement }

pub type Origin = assumed | proved(lemmas_used: List<Text>)

pub data Lemma { statement: Statement, origin: Origin }

pub fn Lemma.lemmas_used(self) -> [Text] {
  match @origin {
    :assumed => []
    :proved(lemmas_used) => lemmas_used
  }
}

pub type Library {
  pub readonly lemmas: Lemmas = store.Table(),
  pub readonly index: shapes.Tree = shapes.Tree(),
  pub readonly standings: Standings = Standings(),
}

pub Library is store.Tables

pub const database = saved_state.Database<Library>.new()

pub Library is saved_state.Stored {
  fn rules(before: Library, after: Library, edit tx: saved_state.Tx) {
    only_new_proofs = after.lemmas.all_changes(before.lemmas, (name, old_row, new_row) => {
      earlier = old_row else return true
      later = new_row else return false
      state = before.standings.state(name)
      (state == :suspended or (state == :standing and earlier.origin is :assumed))
        and later.statement == earlier.statement
        and later.origin is :proved(_)
    })

    is_kept = tx.keeps_rule(
      "a lemma changes only by getting a proof, while it's suspended or a standing assumption",
      only_new_proofs,
    )
    proved require is_kept

    if not tx.skips_proof {
      proved require if before.is_indexed() { after.is_indexed() }
      proved require if before.has_no_unknowns() { after.has_no_unknowns() }
      proved require if before.is_sound() { after.is_sound() }
    }
  }
}

// Every lemma is in the index.
pub spec fn Library.is_indexed(self) -> Bool {
  every name: Text {
    if @lemmas.row(name) is some(lemma) { @index.holds(name, lemma.statement.conclusion) }
  }
}

// Using a lemma renames only its variables, so an unknown in it could clash with a goal's.
pub spec fn Library.has_no_unknowns(self) -> Bool {
  every name: Text {
    if @lemmas.row(name) is some(lemma) { is_closed_statement(lemma.statement) }
  }
}

// No lemma rests on itself, and each is in the state that its proof and the withdrawals give it.
pub spec fn Library.is_sound(self) -> Bool {
  is_well_founded(@lemmas) and @standings.is_current(@lemmas)
}

pub proof fn new_library_is_valid() {
  claim Library {}.is_indexed() and Library {}.has_no_unknowns() and Library {}.is_sound()
}

pub fn Library.new() -> Library { Library {} }

pub fn Library.lemma(self, name: Str) -> Lemma {
  claim if succeeds { @lemmas.row(name) == result } else { @lemmas.row(name) is none }

  @lemmas.get(name) else fail Refusal.no_lemma
}

pub spec fn Library.is_standing(self, name: Str) -> Bool {
  @lemmas.row(name) is not none and @standings.state(name) == :standing
}

// A proof may use only standing lemmas.
pub fn Library.require_standing(self, name: Str) {
  claim succeeds == @is_standing(name)

  if not @lemmas.has(name) { fail Refusal.no_lemma }
  state = @standings.state(name)
  if state != :standing { fail NotStanding { name, state } }
}

// Withdraws or restores a lemma, and returns the lemmas whose states changed.
pub fn Library.set_withdrawn(edit self, name: Text, is_withdrawn: Bool) -> Set<Text> {
  claim succeeds == (@lemmas.row(name) is not none) and identical(@lemmas, old @lemmas)
  claim every other: Text {
    @standings.is_withdrawn(other)
      == if succeeds and other == name {
        is_withdrawn
      } else {
        (old @standings).is_withdrawn(other)
      }
  }

  claim if succeeds {
    every other: Text {
      result.has(other) == (@standings.state(other) != (old @standings).state(other))
    }
  }

  if not @lemmas.has(name) { fail Refusal.no_lemma }
  @standings.set_withdrawn(@lemmas, name, is_withdrawn)
}

// ## Storing lemmas

// Stores a lemma on its author's word.
pub fn Library.assume(edit self, name: Str, statement: Statement) {
  claim succeeds == ((old @lemmas).row(name) is none and is_closed_statement(statement))
  claim if succeeds { @lemmas.row(name) == Lemma { statement, origin: :assumed } }
  claim identical(@standings, old @standings)

  @store_new_lemma(name, Lemma { statement, origin: :assumed })
}

pub type CommitKind = new_lemma | first_proof | repair

// What each kind of COMMIT needs of the name that it's given. Its proof may still be refused.
pub spec fn Library.name_allows(self, kind: CommitKind, name: Str, statement: Statement) -> Bool {
  stored = @lemmas.row(name)
  match kind {
    :new_lemma => stored is none
    :first_proof => stored == Lemma { statement, origin: :assumed } and @is_standing(name)
    :repair => stored?.statement == statement and @standings.state(name) == :suspended
  }
}

// Returns none if the name is taken.
fn Library.commit_kind(self, name: Str, statement: Statement) -> CommitKind? {
  claim every kind: CommitKind { (result == kind) == @name_allows(kind, name, statement) }

  is_assumed = @lemmas.read(name, lemma => lemma.origin is :assumed) else return :new_lemma
  kind: CommitKind = match @standings.state(name) {
    :standing if is_assumed => :first_proof
    :suspended => :repair
    :standing | :withdrawn => return none
  }

  if @lemmas.read(name, lemma => lemma.statement == statement) == true { kind } else { none }
}

// A proof from these lemmas would make the named one rest on itself.
pub spec fn is_circular(lemmas: Lemmas, name: Text, lemmas_used: [Text]) -> Bool {
  any used in lemmas_used { reaches(lemmas, used, name) }
}

// Stores a theorem as proved from those lemmas, and returns the kind of COMMIT that it was.
pub fn Library.commit(
  edit self,
  name: Text,
  theorem: Theorem,
  lemmas_used: List<Text>,
) -> ignorable CommitKind {
  claim succeeds
    == ((every used in lemmas_used { (old self).is_standing(used) })
      and ((old self).name_allows(:new_lemma, name, theorem.statement)
        or (old self).name_allows(:repair, name, theorem.statement)
        or ((old self).name_allows(:first_proof, name, theorem.statement)
          and not is_circular(old @lemmas, name, lemmas_used))))
  claim if succeeds { (old self).name_allows(result, name, theorem.statement) }
  claim if succeeds {
    @lemmas.row(name) == Lemma { statement: theorem.statement, origin: :proved(lemmas_used) }
  }

  // It changes no statement and no other lemma, and a refusal changes nothing.
  claim if (old @lemmas).row(name) is some(earlier) {
    @lemmas.row(name)?.statement == earlier.statement
  }

  claim every other: Text {
    other == name or @lemmas.row(other) == (old @lemmas).row(other)
  }

  claim if fails { identical(self, old self) }

  // Proving an assumed lemma changes no state, and doesn't index it again.
  claim if (old self).name_allows(:first_proof, name, theorem.statement) {
    identical(@standings, old @standings) and identical(@index, old @index)
  }

  claim every other: Text {
    @standings.is_withdrawn(other) == (old @standings).is_withdrawn(other)
  }

  claim if (old self).is_sound() { @is_sound() }

  for used in lemmas_used { @require_standing(used) }
  lemma = Lemma { statement: theorem.statement, origin: :proved(lemmas_used) }
  kind = @commit_kind(name, lemma.statement) else fail Refusal.name_taken
  match kind {
    :new_lemma => @store_new_lemma(name, lemma)
    :first_proof => @store_first_proof(name, lemma)
    :repair => @store_repair(name, lemma)
  }

  kind
}

// ADD comes straight here, so this checks the statement and the name for itself.
fn Library.store_new_lemma(edit self, name: Str, lemma: Lemma) {
  proved require every used in lemma.lemmas_used() { @is_standing(used) }
  claim if (old self).is_sound() { @is_sound() }

  if lemma.statement.has_unknowns() { fail Refusal.has_unknowns }
  if @lemmas.has(name) { fail Refusal.name_taken }
  @lemmas.insert(name, lemma)
  prove if (old self).is_sound() { @is_sound() } by {
    states_are_kept(@standings, old @lemmas, @lemmas, name)
  }

  @index.add(name, lemma.statement.conclusion)
}

// The lemma and all that its proof uses are standing, so no state changes.
fn Library.store_first_proof(edit self, name: Text, lemma: Lemma) {
  proved require @name_allows(:first_proof, name, lemma.statement)
  proved require every used in lemma.lemmas_used() { @is_standing(used) }
  claim fails == is_circular(old @lemmas, name, lemma.lemmas_used())
  claim if (old self).is_sound() { @is_sound() }

  dependents = with_dependents(@lemmas, [name])
  if lemma.lemmas_used().any(used => dependents.has(used)) { fail CircularProof { name } }
  @lemmas.put(name, lemma)
  prove if (old self).is_sound() { @is_sound() } by {
    states_are_kept(@standings, old @lemmas, @lemmas, name)
  }
}

// A repair can't be circular, because no standing lemma rests on a suspended one.
fn Library.store_repair(edit self, name: Text, take lemma: Lemma) {
  proved require @name_allows(:repair, name, lemma.statement)
  proved require every used in lemma.lemmas_used() { @is_standing(used) }
  claim if (old self).is_sound() { @is_sound() }

  @lemmas.put(name, lemma)
  prove if (old self).is_sound() {
    is_well_founded(@lemmas) and @standings.is_current_apart_from(@lemmas, name)
  } by {
    new_proof_is_safe(@standings, old @lemmas, @lemmas, name)
  }

  @standings.review(@lemmas, name)
}
