// A discrimination tree, which finds the lemmas whose conclusions have the shape of a goal.
//
// A conclusion's path from the root is its symbols in the order that they're written, with a
// wildcard for each variable. So `le(X, s(Y))` is filed under le/2, *, s/1, *. The tree forgets
// which variables are the same, so what it finds still has to be unified.
part proofs/shapes

import server/store
import ./terms { Term }

// A longer path is cut off here, so that a large conclusion doesn't add thousands of nodes.
const max_path_size = 64

type Node = u64

const root: Node = 0

data Label { symbol: Text, arity: Size }

Label is Ordered

const wildcard = Label { symbol: "*", arity: 0 }

pub type Tree {
  children: store.Table<(Node, Label), Node> = store.Table(),
  names: store.Table<(Node, Text), ()> = store.Table(),
}

pub Tree is store.Tables

pub fn Tree.new() -> Tree { Tree {} }

// The terms agree wherever the conclusion has a symbol and the goal doesn't have an unknown.
pub spec fn has_shape(conclusion: Term, goal: Term) -> Bool {
  :compound(symbol, parts) = conclusion else return true
  match goal {
    :unknown(_) => true
    :variable(_) => false
    :compound(wanted, goal_parts) => symbol == wanted
      and parts.size == goal_parts.size
      and every i in 0..parts.size { has_shape(parts[i], goal_parts[i]) }
  }
}

pub spec fn Tree.holds(self, name: Text, conclusion: Term) -> Bool {
  @is_on_path(root, path_of(conclusion), name)
}

// ## Paths

// A label, or none for an unknown.
type Step = Label?

fn first_step(term: Term) -> Step {
  match term {
    :compound(symbol, arguments) => Label { symbol, arity: arguments.size }
    :variable(_) => wildcard
    :unknown(_) => none
  }
}

spec fn path_of(term: Term) -> [Step] {
  :compound(_, arguments) = term else return [first_step(term)]
  [first_step(term)] + arguments.flat_map(argument => path_of(argument))
}

fn add_steps(edit path: List<Step>, term: Term) {
  claim path == old path + path_of(term)

  path.push(first_step(term))
  :compound(_, arguments) = term else return
  for argument in arguments { add_steps(edit path, argument) }
}

// What's left of a path after its first `count` whole terms.
spec fn after_terms(path: [Step], count: Int) -> [Step] {
  if count <= 0 or path.is_empty() { return path }
  after_terms(path[1..], count - 1 + (path[0] else wildcard).arity)
}

fn after_first_term(path: [Step]) -> [Step] {
  claim result == after_terms(path, 1)

  var count = 1
  for at, step in path {
    invariant count >= 0 and after_terms(path[at..], count) == after_terms(path, 1)

    if count == 0 { return path[at..] }
    count += (step else wildcard).arity - 1
  }

  []
}

// ## Adding

spec fn Tree.is_on_path(self, node: Node, path: [Step], name: Text) -> Bool {
  if @names.row((node, name)) is not none { return true }
  if path.is_empty() { return false }
  @children.row((node, path[0] else wildcard)) is some(child)
    and @is_on_path(child, path[1..], name)
}

spec fn Tree.extends(self, earlier: Tree) -> Bool {
  (every key: (Node, Label) {
    if earlier.children.row(key) is some(child) { @children.row(key) == child }
  })
    and every key: (Node, Text) {
      if earlier.names.row(key) is not none { @names.row(key) is not none }
    }
}

pub fn Tree.add(edit self, name: Text, conclusion: Term) {
  // The tree holds the new lemma, and all that it held before.
  claim @holds(name, conclusion)
  claim every other: Text {
    every term: Term {
      if (old self).holds(other, term) { @holds(other, term) }
    }
  } by {
    stays_on_path(old self, self, root, path_of(term), other)
  }

  var path = List<Step>()
  add_steps(edit path, conclusion)
  @add_below(root, 0, path, name)
}

fn Tree.add_below(edit self, node: Node, depth: Int, path: [Step], name: Text) {
  claim @is_on_path(node, path, name) and @extends(old self)

  if path.is_empty() or depth == max_path_size { return @names.put((node, name), ()) }
  edge = (node, path[0] else wildcard)
  child = @children.get(edge) else @add_child(edge)

  // allow(may-not-terminate): it stops at max_path_size.
  @add_below(child, depth + 1, path[1..], name)
}

fn Tree.add_child(edit self, edge: (Node, Label)) -> Node {
  child = Node(@children.size() + 1)  // No node is ever removed, so this number is unused.
  @children.insert(edge, child)
  child
}

// ## Finding

// The path agrees with the goal's, once `skips` whole terms at its start have been passed over.
spec fn agrees(path: [Step], skips: Int, goal: [Step]) -> Bool {
  if path.is_empty() { return true }
  label = path[0] else wildcard
  if skips > 0 { return agrees(path[1..], skips - 1 + label.arity, goal) }
  if goal.is_empty() { return false }
  wanted = goal[0] else return agrees(path[1..], label.arity, goal[1..])
  if label == wildcard { return agrees(path[1..], 0, after_terms(goal, 1)) }
  label == wanted and agrees(path[1..], 0, goal[1..])
}

// The lemmas whose conclusions may have the goal's shape, whatever their states, and in no
// particular order. Returns none if there are more than `max_listed`.
pub fn Tree.look_up(self, goal: Term, max_listed: Size) -> List<Text>? {
  // No conclusion with the goal's shape is missed.
  claim every name: Text {
    every conclusion: Term {
      if result is some(names) and @holds(name, conclusion) and has_shape(conclusion, goal) {
        names.has(name)
      }
    }
  } by {
    paths_agree(conclusion, goal, [], [])
  }

  var path = List<Step>(), found = Found { max_listed }
  add_steps(edit path, goal)
  @collect(root, 0, path, edit found) catch TooMany(_) { return none }
  found.names
}

// Unlike a List, this has no limit on its size.
spec data AnyPath { steps: List<Step> }

data Found { names: List<Text> = [], max_listed: Size }

data TooMany {}

// An unknown in the goal matches any term, so the walk takes every branch until that term ends. A
// node may have as many rows as the library has lemmas, so it reads them one at a time.
fn Tree.collect(self, node: Node, skips: Int, goal: [Step], edit found: Found) {
  claim every name: Text {
    if (old found).names.has(name) { found.names.has(name) }
  }

  claim every name: Text {
    every path: AnyPath {
      if succeeds and @is_on_path(node, path.steps, name) and agrees(path.steps, skips, goal) {
        found.names.has(name)
      }
    }
  }

  for row in @names.all().under(node) {
    invariant every name: Text {
      if @names.row((node, name)) is not none and _rest.rows_left().get((node, name)) is none {
        found.names.has(name)
      }
    }

    if found.names.size == found.max_listed { fail TooMany {} }
    found.names.push(row.key().1)
  }

  if skips > 0 {
    // allow(may-not-terminate): the tree is at most max_path_size deep.
    return @collect_every_branch(node, skips - 1, goal, edit found)
  }

  if goal.is_empty() { return }
  wanted = goal[0] else return @collect_every_branch(node, 0, goal[1..], edit found)

  if @children.get((node, wildcard)) is some(child) {
    @collect(child, 0, after_first_term(goal), edit found)
  }

  if wanted != wildcard and @children.get((node, wanted)) is some(child) {
    @collect(child, 0, goal[1..], edit found)
  }
}

// The name is on this path below one of the node's children, and the rest of the path agrees.
spec fn Tree.is_down_branch(
  self,
  node: Node,
  skips: Int,
  goal: [Step],
  path: [Step],
  name: Text,
) -> Bool {
  path.size > 0
    and @children.row((node, path[0] else wildcard)) is some(child)
    and @is_on_path(child, path[1..], name)
    and agrees(path[1..], skips + (path[0] else wildcard).arity, goal)
}

fn Tree.collect_every_branch(self, node: Node, skips: Int, goal: [Step], edit found: Found) {
  claim every name: Text {
    if (old found).names.has(name) { found.names.has(name) }
  }

  claim every name: Text {
    every path: AnyPath {
      if succeeds and @is_down_branch(node, skips, goal, path.steps, name) { found.names.has(name) }
    }
  }

  for row in @children.all().under(node) {
    invariant every name: Text {
      every path: AnyPath {
        if @is_down_branch(node, skips, goal, path.steps, name) {
          found.names.has(name)
            or _rest.rows_left().get((node, path.steps[0] else wildcard)) is not none
        }
      }
    }

    (_, label) = row.key()
    @collect(row.value(), skips + label.arity, goal, edit found)
  }
}
