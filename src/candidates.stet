// The lemmas that a search tries, in order of name. They're the standing ones that the index
// proposes, or if it proposes more than `max_listed`, all the standing ones, which takes no list.
import server/config
import ./library { Library }
import ./shapes { has_shape }
import ./terms { Term }

// A search can list this many names however short memory is.
pub const always_listable = 5_000

// What it takes to list, sort and copy the longest name.
const bytes_per_name = 300

// How many names a search has the memory to list.
pub fn max_listed_now(saved: Library) -> Size {
  count = saved.lemmas.size()
  if config.has_memory_for_growth(count * bytes_per_name) { count } else { always_listable }
}

// `listed` is none if the index proposed too many.
pub type Candidates { listed: List<Text>? }
  claim if @listed is some(names) { names.is_sorted() }

pub fn Candidates.new(saved: Library, goal: Term, max_listed: Size) -> Candidates {
  claim every name: Text {
    if result.has(saved, name) { saved.standings.state(name) == :standing }
  }

  claim every name: Text {
    if saved.is_indexed()
        and saved.lemmas.row(name) is some(lemma)
        and saved.is_standing(name)
        and has_shape(lemma.statement.conclusion, goal) {
      result.has(saved, name)
    }
  }

  var names = saved.index.look_up(goal, max_listed) else return Candidates { listed: none }
  if not saved.standings.all_stand() { names.retain(name => is_searchable(saved, name)) }
  names.sort()
  Candidates { listed: names }
}

fn is_searchable(saved: Library, name: Str) -> Bool { saved.standings.state(name) == :standing }

pub spec fn Candidates.has(self, saved: Library, name: Text) -> Bool {
  if @listed is some(names) { names.has(name) } else { saved.is_standing(name) }
}

// Whether a search that began at `from`, and has got as far as `last`, has yet to reach this name.
pub fn is_ahead(name: Text, from: Text, last: Text?) -> Bool {
  from <= name and if last is some(reached) { reached < name } else { true }
}

pub fn Candidates.next(self, saved: Library, from: Text, last: Text?) -> Text? {
  claim if result is some(next) { @has(saved, next) and is_ahead(next, from, last) }
  claim every name: Text {
    if @has(saved, name) and is_ahead(name, from, last) { result is some(next) and next <= name }
  }

  if @listed is some(names) {
    return names.get(names.partition_point(name => not is_ahead(name, from, last)))
  }

  for row in saved.lemmas.all().from(from).after(last) {
    if is_searchable(saved, row.key()) { return row.key() }
  }

  none
}
