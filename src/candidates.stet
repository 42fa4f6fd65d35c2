// The lemmas that a search tries, in order of name. They're those that the index proposes, or if
// there's no room to list those, all that are standing.
import server/config
import ./library { Library }
import ./shapes { has_shape }
import ./terms { Term }

// A search can list this many even when memory is full.
pub const few = 5_000

// What it takes to list, sort and copy the longest name.
const bytes_per_name = 300

// How many a search has the memory to list.
pub fn room(saved: Library) -> Size {
  count = saved.lemmas.size()
  if config.has_memory_for_growth(count * bytes_per_name) { count } else { few }
}

pub type Candidates { listed: List<Text>? }
  claim if @listed is some(names) { names.is_sorted() }

pub fn Candidates.new(saved: Library, goal: Term, max_listed: Size) -> Candidates {
  claim every name: Text {
    if result.has(saved, name) { saved.standings.state(name) == :standing }
  }

  claim every name: Text {
    if saved.is_indexed()
        and saved.lemmas.row(name) is some(lemma)
        and saved.is_standing(name)
        and has_shape(lemma.statement.conclusion, goal) {
      result.has(saved, name)
    }
  }

  Candidates { listed: saved.candidates(goal, max_listed) }
}

pub spec fn Candidates.has(self, saved: Library, name: Text) -> Bool {
  if @listed is some(names) { names.has(name) } else { saved.is_standing(name) }
}

// Whether a search that began at `from`, and has got as far as `last`, has yet to reach this name.
pub fn is_ahead(name: Text, from: Text, last: Text?) -> Bool {
  from <= name and if last is some(reached) { reached < name } else { true }
}

pub fn Candidates.next(self, saved: Library, from: Text, last: Text?) -> Text? {
  claim if result is some(next) { @has(saved, next) and is_ahead(next, from, last) }
  claim every name: Text {
    if @has(saved, name) and is_ahead(name, from, last) { result is some(next) and next <= name }
  }

  if @listed is some(names) {
    return names.get(names.partition_point(name => not is_ahead(name, from, last)))
  }

  for row in saved.lemmas.all().from(from).after(last) {
    if saved.standings.state(row.key()) == :standing { return row.key() }
  }

  none
}
