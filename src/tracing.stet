// Lists the assumed or withdrawn lemmas that a lemma rests on, or the lemmas that rest on it.
import ./dependencies { reaches, rests_on, with_dependents, with_supports }
import ./library { Library }
import ./refusal { Refusal }
import ./standings { State }

const usual_page_size = 5_000

// What each listed lemma is to the one that was asked about.
pub type Relation = basis | dependent

pub data Entry { name: Text, state: State }

// `next` is the name that the following page starts from.
pub data Listing { entries: List<Entry>, next: Text? }

pub spec fn is_related(saved: Library, relation: Relation, name: Text, other: Text) -> Bool {
  match relation {
    :basis => reaches(saved.lemmas, name, other) and saved.lemmas.row(other)?.origin == :assumed
    :dependent => other != name and rests_on(saved.lemmas, other, name)
  }
}

// Returns a page of the related lemmas whose names are `from` or later, in order.
pub fn list(
  saved: Library,
  relation: Relation,
  name: Text,
  from: Text,
  page_size: Size = usual_page_size,
) -> Listing {
  claim succeeds == (saved.lemmas.row(name) is not none)

  // A page is in order, and has only related lemmas, each with its state.
  claim if succeeds {
    (every at in 1..result.entries.size { result.entries[at - 1].name <= result.entries[at].name })
      and every entry in result.entries {
        is_related(saved, relation, name, entry.name)
          and entry.state == saved.standings.state(entry.name)
          and from <= entry.name <= (result.next else entry.name)
      }
  }

  // Each related lemma is on the page that covers its name.
  claim every other: Text {
    if succeeds and from <= other and is_related(saved, relation, name, other) {
      (result.next is some(next) and next <= other)
        or any entry in result.entries { entry.name == other }
    }
  }

  if not saved.lemmas.has(name) { fail Refusal.no_lemma }
  names = related(saved, relation, name).filter(other => other >= from).keys().sorted()
  prove every other: Text {
    if from <= other and is_related(saved, relation, name, other) { names.has(other) }
  }

  Listing {
    entries: names.first_items(page_size)
      .map(other => Entry { name: other, state: saved.standings.state(other) }),
    next: names.get(page_size),
  }
}

fn related(saved: Library, relation: Relation, name: Text) -> Set<Text> {
  claim every other: Text {
    result.has(other) == is_related(saved, relation, name, other)
  }

  match relation {
    :basis => with_supports(saved.lemmas, name)
      .filter(other => saved.lemmas.read(other, lemma => lemma.origin is :assumed) == true)
    :dependent => with_dependents(saved.lemmas, [name]).filter(other => other != name)
  }
}

// The withdrawn lemmas that a suspended one rests on, once each and in order.
pub fn causes(saved: Library, name: Text) -> List<Text> {
  spec is_suspended = saved.standings.state(name) == :suspended
  claim if is_suspended {
    every other: Text {
      result.has(other)
        == (saved.standings.is_withdrawn(other) and rests_on(saved.lemmas, name, other))
    }
  }

  claim every at in 1..result.size { result[at - 1] < result[at] }

  // No suspended lemma is left without a reason.
  claim if is_suspended and saved.is_sound() { not result.is_empty() }

  with_supports(saved.lemmas, name)
    .filter(other => saved.standings.state(other) == :withdrawn)
    .keys()
    .sorted()
}
