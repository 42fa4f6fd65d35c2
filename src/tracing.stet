// Lists the assumptions that a lemma rests on, or the lemmas that rest on it.
import ./dependencies { with_dependents, with_supports }
import ./library { Library }
import ./refusal { Refusal }
import ./standings { State }

const usual_page_size = 5_000

// What each listed lemma is to the one that was asked about.
pub type Relation = basis | dependent

pub data Entry { name: Text, state: State }

// `next` is the name that the following page starts from.
pub data Listing { entries: List<Entry>, next: Text? }

// Returns a page of the related lemmas whose names are `from` or later, in order.
pub fn list(
  saved: Library,
  relation: Relation,
  name: Text,
  from: Text,
  page_size: Size = usual_page_size,
) -> Listing {
  if not saved.lemmas.has(name) { fail Refusal.no_lemma }
  names = related(saved, relation, name).filter(other => other >= from).keys().sorted()
  Listing {
    entries: names.first_items(page_size)
      .map(other => Entry { name: other, state: saved.standings.state(other) }),
    next: names.get(page_size),
  }
}

fn related(saved: Library, relation: Relation, name: Text) -> Set<Text> {
  match relation {
    :basis => with_supports(saved.lemmas, name)
      .filter(other => saved.lemmas.read(other, lemma => lemma.origin is :assumed) == true)
    :dependent => with_dependents(saved.lemmas, [name]).filter(other => other != name)
  }
}
