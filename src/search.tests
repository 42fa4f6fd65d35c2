import tasks
import ./replies
import ./samples { Sketch }
import ./syntax
import ./terms { Statement }

fn reply(statement: Str, goal_text: Str) -> Text {
  var saved = Library()
  saved.assume("a", syntax.parse_statement(statement))
  goal = samples.term(goal_text)
  replies.page(find(saved, goal, goal.fresh_generation(), ""))
}

// The index proposes this lemma, and the occurs check turns it down.
expect reply("eq(X, X)", "eq(?n, s(?n))") == "OK"

// A lemma's variables are kept apart from the goal's variables and unknowns of the same name.
expect reply("p(X)", "p(s(X))") == "match a ?X.1 = s(X)\nOK"
expect reply("p(X)", "p(s(?X.1))") == "match a ?X.2 = s(?X.1)\nOK"

// After the largest generation, they get the first that's free.
expect reply("p(X)", "p(?X.4294967294)") == "match a ?X.4294967295 = ?X.4294967294\nOK"

expect reply("p(X)", "p(f(?X.4294967295, ?X.2, ?y.1))")
  == "match a ?X.3 = f(?X.4294967295, ?X.2, ?y.1)\nOK"

test "a lemma whose substitution is too large is reported, and not dropped" {
  (left, right) = samples.doubling_pair(50)
  expect reply("eq(X, X)", "eq({left}, {right})") == "undecided a\nOK"
}

test "the pages together are just what a full scan finds" (
  conclusions: List<Sketch>,
  sketch: Sketch,
  extra_size: samples.Few,
) {
  var saved = Library()
  for at, conclusion in conclusions {
    saved.assume("lemma{at}", Statement { premises: [], conclusion: conclusion.lemma_term() })
  }

  goal = sketch.term()
  max_listed = each(0, conclusions.size)
  scanned = saved.lemmas.all().to_list().filter_map(((name, lemma)) => {
    bindings = unify(lemma.statement.conclusion.open(1), goal) catch _ {
      // Unification gave up, but the index may be able to tell that the shapes clash.
      return if saved.index.look_up(goal, max_listed)?.has(name) != false {
        some(Match { name, bindings: none })
      } else {
        none
      }
    }

    some(Match { name, bindings: try bindings })
  })

  var paged = List<Match>(), next: Text? = ""
  while next is some(from) {
    page = find(saved, goal, 1, from, page_size: 1 + extra_size, max_listed: max_listed)
    expect page.next is none or not page.matches.is_empty()
    paged.extend(page.matches)
    next = page.next
  }

  expect paged == scanned
}

// Work takes no time in a test, so this ends a search after another task has had some turns.
fn cut_short(saved: Library, goal: Term, turns: Int) -> Page {
  tasks.cancel_when(
    () => find(saved, goal, 1, ""),
    () => {
      for _ in 0..turns { _ = tasks.sleep(0s) }
    },
  )
}

expect cut_short(Library(), samples.term("p"), 0) fails :timed_out

test "wherever a search is cut short, the next page has just the rest" (is_match: [Bool; 40]) {
  var saved = Library(), expected = List<Text>()
  for at, is_fit in is_match {
    name = "lemma{at.zero_pad(2)}"
    saved.assume(name, syntax.parse_statement(if is_fit { "eq(X, Y)" } else { "eq(X, X)" }))
    if is_fit { expected.push(name) }
  }

  goal = samples.term("eq(0, 1)")
  first = cut_short(saved, goal, each(1..5))
  expect first.next is some(from)
    and (first.matches + find(saved, goal, 1, from).matches).map(found => found.name) == expected
}
