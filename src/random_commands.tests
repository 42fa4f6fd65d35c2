// Commands for the model's tests. They use so few names that lemmas often fit, and unknowns clash.
import random { Rng }
import ./model { Attempt, Command, Rule, Written }

const lemma_leaves: List<Text> = ["X", "X", "Y", "Y", "V1", "0"]
const goal_leaves: List<Text> = ["?x", "?y", "?X.1", "?Y.1", "?Y.2", "X", "V1", "0"]
const lemma_names: List<Text> = ["a", "b", "c", "d", "e", "f", "B", "a.1"]
const typos: List<Text> = ["(", " f(0", " a b c", "\ta =>", " a, b", " ?", " é"]

const keywords: List<Text> = [
  "ADD", "SHOW", "FIND", "BASIS", "DEPENDENTS", "WITHDRAW", "RESTORE", "GOAL", "GOALS", "SEARCH",
  "APPLY", "USE", "BACK", "COMMIT",
]

fn pick(edit rng: Rng, names: [Text]) -> Text { names[rng.below(names.size)] }

fn term(edit rng: Rng, leaves: [Text], depth: Int = 2) -> Written {
  if depth <= 0 or rng.chance(if depth == 2 { 0.2 } else { 0.8 }) {
    return Written { name: pick(edit rng, leaves) }
  }

  arity = 1 + rng.below(2)

  // allow(deep-input): it starts at a depth of 2.
  Written { name: "f", arguments: List.filled_by(arity, _ => term(edit rng, leaves, depth - 1)) }
}

fn rule(edit rng: Rng, leaves: [Text]) -> Rule {
  count = [0, 0, 1, 1, 2, 3][rng.below(6)]
  premises = List.filled_by(count, _ => term(edit rng, leaves))
  Rule { premises, conclusion: term(edit rng, leaves) }
}

fn number(edit rng: Rng) -> Int? {
  if rng.chance(0.5) { none } else { [0, 1, 1, 2, 2, 3][rng.below(6)] }
}

fn page_start(edit rng: Rng) -> Text? {
  if rng.chance(0.7) { none } else { pick(edit rng, lemma_names) }
}

pub fn addition(edit rng: Rng) -> Command {
  :add(pick(edit rng, lemma_names), rule(edit rng, lemma_leaves))
}

// Any command's keyword, though most often GOAL, and then something that can't be read.
fn mistyped(edit rng: Rng) -> Command {
  if rng.chance(0.5) {
    return :mistyped(pick(edit rng, keywords), pick(edit rng, typos))
  }

  :mistyped(pick(edit rng, ["GOAL", "goal", " \tGoal"]), pick(edit rng, typos + ["", " "]))
}

// One command, which may be mistyped. If it isn't, it's anything but WITHDRAW, RESTORE, BASIS and
// DEPENDENTS, which `for_withdrawing` draws. A finished attempt is mostly committed or replaced.
pub fn for_deriving(edit rng: Rng, attempt: Attempt) -> Command {
  if rng.chance(0.04) { return mistyped(edit rng) }
  match rng.below(if attempt.is_finished() and rng.chance(0.8) { 4 } else { 26 }) {
    0..=1 => :commit(pick(edit rng, lemma_names))
    2..=4 => :goal(rule(edit rng, goal_leaves))
    5 => addition(edit rng)
    6 => :add(pick(edit rng, lemma_names), rule(edit rng, goal_leaves))
    7 => :show(pick(edit rng, lemma_names))
    8 => :find(term(edit rng, goal_leaves), page_start(edit rng))
    9 => :goals
    10..=11 => :search(number(edit rng), page_start(edit rng))
    12..=13 => :back(number(edit rng))
    14..=17 => :use(number(edit rng) else 1, number(edit rng))
    else => :apply(pick(edit rng, lemma_names), number(edit rng))
  }
}

// One of these batches, among lemmas that all conclude `p`:
// - an ADD, or a RESTORE;
// - a WITHDRAW, and then a SHOW of each name;
// - a SHOW, a FIND, a BASIS and a DEPENDENTS;
// - a COMMIT of the client's last derivation, and then a new one, which waits for a later batch.
//
// So proofs pile up, and what they rest on is often withdrawn, even between a derivation's last
// step and its COMMIT.
pub fn for_withdrawing(edit rng: Rng) -> List<Command> {
  name = pick(edit rng, lemma_names)
  fact = Written { name: "p" }
  match rng.below(16) {
    0 => [:add(name, Rule { premises: [], conclusion: fact })]
    1..=2 => [Command.withdraw(name)] + lemma_names.map(other => Command.show(other))
    3..=5 => [:restore(name)]
    6..=7 => [
      :show(name),
      :find(fact, page_start(edit rng)),
      :basis(name, page_start(edit rng)),
      :dependents(name, page_start(edit rng)),
    ]
    else => [
      :commit(name),
      :goal(Rule { premises: if rng.chance(0.1) { [fact] } else { [] }, conclusion: fact }),
      :apply("pair", none),
      :apply(pick(edit rng, lemma_names), none),
      :apply(pick(edit rng, lemma_names), none),
      :apply("fact", none),
      :apply("fact", none),
    ]
  }
}

// The lemmas that `for_withdrawing` finishes its derivations with.
pub fn before_withdrawing() -> List<Command> {
  fact = Written { name: "p" }
  [
    :add("fact", Rule { premises: [], conclusion: fact }),
    :add("pair", Rule { premises: [fact, fact], conclusion: fact }),
  ]
}
