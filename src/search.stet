// Finds the lemmas that fit a goal. The index proposes them, and unification decides.
import cores
import ./candidates { Candidates, is_ahead }
import ./library { Library }
import ./refusal { Refusal }
import ./shapes { has_shape }
import ./substitutions { Substitution, unifies }
import ./terms { Generation, is_fresh, opened, Term }
import ./unification { is_resolved, unify }

// A page ends once its matches and the symbols in their substitutions add up to this.
const usual_page_size = 5_000

// `bindings` is none if they grew too large to tell whether the lemma fits.
pub data Match { name: Text, bindings: Substitution? }

// `next` is the name that the following page starts from.
pub data Page { matches: List<Match>, next: Text? }

// The substitution makes the named lemma's conclusion identical to the goal.
pub spec fn fits(
  saved: Library,
  name: Text,
  goal: Term,
  generation: Generation,
  bindings: Substitution,
) -> Bool {
  saved.lemmas.row(name) is some(lemma)
    and unifies(bindings, opened(lemma.statement.conclusion, generation), goal)
}

// Returns the matches whose names are `from` or later, in order. The lemmas' variables become
// unknowns of `generation`. Other tasks run meanwhile, and the page ends at the caller's deadline.
// If the index proposes more than `max_listed`, it tries every lemma, which takes no list.
pub fn find(
  saved: Library,
  goal: Term,
  generation: Generation,
  from: Text,
  page_size: Size = usual_page_size,
  max_listed: Size = candidates.always_listable,
) -> Page {
  // An unknown that a lemma shared with the goal could hide a match.
  proved require is_fresh(generation, goal)

  // Each substitution makes the conclusion and the goal identical, and binds no unknown to a term
  // that contains it.
  claim if succeeds {
    every found in result.matches {
      if found.bindings is some(bindings) {
        fits(saved, found.name, goal, generation, bindings) and is_resolved(bindings)
      }
    }
  }

  // It lists only standing lemmas, even as undecided.
  claim if succeeds {
    every found in result.matches { saved.standings.state(found.name) == :standing }
  }

  // If any substitution makes a standing lemma fit, it's on the page that covers its name.
  claim every name: Text {
    every solution: Substitution {
      if succeeds
          and saved.is_indexed()
          and saved.is_standing(name)
          and from <= name
          and fits(saved, name, goal, generation, solution) {
        (result.next is some(next) and next <= name)
          or any found in result.matches { found.name == name }
      }
    }
  } by {
    if saved.lemmas.row(name) is some(lemma) {
      fit_has_shape(solution, lemma.statement.conclusion, generation, goal)
    }
  }

  // A page is in order, from its start to the next one's.
  claim if succeeds {
    (every at in 1..result.matches.size { result.matches[at - 1].name <= result.matches[at].name })
      and every found in result.matches { from <= found.name <= (result.next else found.name) }
  }

  // Paging comes to an end, because each page starts at a later candidate than the last.
  claim if succeeds and result.next is some(next) {
    from < next
      and any Candidates.new(searched, sought, _) returned proposed {
        identical(searched, saved) and sought == goal and proposed.has(saved, next)
      }
  }

  // It's refused only if it has got no further than its start.
  claim if fails {
    every try_lemma(_, tried) returned _ { tried == from }
  }

  to_try = cores.compute(() => Candidates(saved, goal, max_listed)) else fail Refusal.timed_out
  var matches = List<Match>(), size = 0, last: Text? = none
  loop {
    invariant every found in matches { from <= found.name and not is_ahead(found.name, from, last) }
    invariant every at in 1..matches.size { matches[at - 1].name <= matches[at].name }

    // The prover can work this out, but takes a minute to.
    invariant every found in matches {
      saved.standings.state(found.name) == :standing
        and if found.bindings is some(bindings) {
          fits(saved, found.name, goal, generation, bindings) and is_resolved(bindings)
        }
    }

    invariant every other: Text {
      every solution: Substitution {
        if from <= other
            and to_try.has(saved, other)
            and fits(saved, other, goal, generation, solution) {
          is_ahead(other, from, last) or any found in matches { found.name == other }
        }
      }
    }

    invariant every try_lemma(_, tried) returned _ {
      from <= tried and not is_ahead(tried, from, last)
    }

    name = to_try.next(saved, from, last) else return Page { matches, next: none }
    if name > from and size >= page_size { return Page { matches, next: name } }
    outcome = cores.compute(() => try_lemma(saved, name, goal, generation)) else {
      if name == from { fail Refusal.timed_out }
      return Page { matches, next: name }
    }

    last = name
    found = outcome else continue
    size += found.size()
    matches.push(found)
  }
}

fn try_lemma(saved: Library, name: Text, goal: Term, generation: Generation) -> Match? {
  claim if result is some(found) { found.name == name }
  claim if result?.bindings is some(bindings) {
    fits(saved, name, goal, generation, bindings) and is_resolved(bindings)
  }

  claim every solution: Substitution {
    if fits(saved, name, goal, generation, solution) { result is not none }
  }

  conclusion = saved.lemmas.read(name, lemma => lemma.statement.conclusion.open(generation))
    else panic("the index has only stored lemmas")
  bindings = unify(conclusion, goal) catch _ { return Match { name, bindings: none } }
  Match { name, bindings: try bindings }
}

fn Match.size(self) -> Int {
  bindings = @bindings else return 1
  1 + bindings.map((_, value) => value.size()).sum()
}

proof fn fit_has_shape(
  solution: Substitution,
  conclusion: Term,
  generation: Generation,
  goal: Term,
) {
  claim if unifies(solution, opened(conclusion, generation), goal) { has_shape(conclusion, goal) }

  if conclusion is :compound(_, parts)
      and goal is :compound(_, goal_parts)
      and unifies(solution, opened(conclusion, generation), goal) {
    prove every i in 0..parts.size { has_shape(parts[i], goal_parts[i]) } by {
      fit_has_shape(solution, parts[i], generation, goal_parts[i])
    }
  }
}
