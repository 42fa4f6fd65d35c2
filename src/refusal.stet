// Why a request was refused.
import ./standings { State }

// The client gets "ERR", the case's name and its message.
pub table Refusal | message: Str {
  name_taken      | "a lemma already has that name"
  no_lemma        | "no lemma has that name"
  has_unknowns    | "a lemma has variables such as X, and no unknowns such as ?x"
  no_session      | "begin with GOAL"
  no_savepoint    | "there's no such savepoint"
  no_goal         | "there's no such open goal"
  no_hypothesis   | "there's no such hypothesis"
  no_fit          | "that doesn't unify with the goal"
  open_goals      | "the derivation still has open goals"
  too_large       | "the terms would grow too large"
  too_many_steps  | "the savepoints are too large, so commit a part of this as its own lemma"
  timed_out       | "the request took too long"
}

// A refusal whose message names the lemma that can't be used.
pub data NotStanding { name: Text, state: State }

// A refusal of a proof that rests on the assumed lemma that it would prove.
pub data CircularProof { name: Text }
