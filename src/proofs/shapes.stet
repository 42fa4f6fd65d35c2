// Why a walk of the tree reaches every conclusion that has the goal's shape.
part of shapes

proof fn stays_on_path(before: Tree, after: Tree, node: Node, path: [Step], name: Text) {
  require after.extends(before)
  claim if before.is_on_path(node, path, name) { after.is_on_path(node, path, name) }

  if not path.is_empty() and before.children.row((node, path[0] else wildcard)) is some(child) {
    stays_on_path(before, after, child, path[1..], name)
  }
}

spec fn paths_of(list: [Term]) -> [Step] { list.flat_map(term => path_of(term)) }

// Skipping a term passes over just its own path, in a goal or in the tree.
proof fn skips_term(term: Term, rest: [Step], count: Int, goal: [Step]) {
  require count >= 0
  claim after_terms(path_of(term) + rest, count + 1) == after_terms(rest, count)
  claim agrees(path_of(term) + rest, count + 1, goal) == agrees(rest, count, goal)

  if term is :compound(_, arguments) { skips_terms(arguments, rest, count, goal) }
}

proof fn skips_terms(list: [Term], rest: [Step], count: Int, goal: [Step]) {
  require count >= 0
  claim after_terms(paths_of(list) + rest, count + list.size) == after_terms(rest, count)
  claim agrees(paths_of(list) + rest, count + list.size, goal) == agrees(rest, count, goal)

  if not list.is_empty() {
    skips_term(list[0], paths_of(list[1..]) + rest, count + list.size - 1, goal)
    skips_terms(list[1..], rest, count, goal)
  }
}

proof fn paths_agree(conclusion: Term, goal: Term, rest: [Step], goal_rest: [Step]) {
  require has_shape(conclusion, goal) and agrees(rest, 0, goal_rest)
  claim agrees(path_of(conclusion) + rest, 0, path_of(goal) + goal_rest)

  skips_term(conclusion, rest, 0, goal_rest)
  skips_term(goal, goal_rest, 0, [])
  if conclusion is :compound(_, parts) and goal is :compound(_, goal_parts) {
    all_paths_agree(parts, goal_parts, rest, goal_rest)
  }
}

proof fn all_paths_agree(parts: [Term], goal_parts: [Term], rest: [Step], goal_rest: [Step]) {
  require parts.size == goal_parts.size and agrees(rest, 0, goal_rest)
  require every i in 0..parts.size { has_shape(parts[i], goal_parts[i]) }
  claim agrees(paths_of(parts) + rest, 0, paths_of(goal_parts) + goal_rest)

  if not parts.is_empty() {
    later = paths_of(parts[1..]) + rest
    goal_later = paths_of(goal_parts[1..]) + goal_rest
    prove paths_of(parts) + rest == path_of(parts[0]) + later
    prove paths_of(goal_parts) + goal_rest == path_of(goal_parts[0]) + goal_later
    all_paths_agree(parts[1..], goal_parts[1..], rest, goal_rest)
    paths_agree(parts[0], goal_parts[0], later, goal_later)
  }
}
