// Which sources are unfinished: the code's counts find them, and each stays so until it ends.
import ../meaning { AnyPath, can_become, follow_ups_at, is_unfinished, node_at, outcome_at }
import ../node { Node, Outcome }
import ./paths { a_path_goes_through }
import ./recording { changes_only }

pub spec fn unfinished_count<Value: Owned, Error: Owned>(node: Node<Value, Error>) -> Int {
  claim result >= 0

  match node.body {
    :source(outcome) => if outcome is none { 1 } else { 0 }
    :branch(branch) => branch.children.sum(child => unfinished_count(child))
  }
}

pub proof fn a_report_finishes_one_source<Value: Owned, Error: Owned>(
  before: Node<Value, Error>,
  after: Node<Value, Error>,
  path: [Text],
  outcome: Outcome<Value, Error>,
) {
  require changes_only(before, after, path, :source(outcome))
  claim unfinished_count(after) == unfinished_count(before) - 1

  if before.body is :branch(was)
      and after.body is :branch(now)
      and was.positions.get(path[0]) is some(at) {
    a_report_finishes_one_source(was.children[at], now.children[at], path[1..], outcome)
  }
}

// The path of a node's first unfinished source, going by the counts.
pub spec fn first_unfinished<Value: Owned, Error: Owned>(node: Node<Value, Error>) -> [Text] {
  :branch(branch) = node.body else return []
  at = branch.children.find_where(child => child.has_unfinished_source()) else return []
  [branch.children[at].name] + first_unfinished(branch.children[at])
}

proof fn a_counted_source_is_unfinished<Value: Owned, Error: Owned>(node: Node<Value, Error>) {
  require node.has_unfinished_source()
  claim is_unfinished(node, first_unfinished(node))

  if node.body is :branch(branch)
      and branch.children.find_where(child => child.has_unfinished_source()) is some(at) {
    a_counted_source_is_unfinished(branch.children[at])
  }
}

proof fn an_unfinished_source_is_counted<Value: Owned, Error: Owned>(
  node: Node<Value, Error>,
  path: [Text],
) {
  claim if is_unfinished(node, path) { node.has_unfinished_source() }

  if node.body is :branch(branch) and path.size > 0 and branch.positions.get(path[0]) is some(at) {
    an_unfinished_source_is_counted(branch.children[at], path[1..])
  }
}

// The counts say whether there's anything to end at or below `top`.
pub proof fn the_counts_find_unfinished_sources<Value: Owned, Error: Owned>(
  node: Node<Value, Error>,
  top: [Text],
) {
  claim if node_at(node, top) is some(part) and part.has_unfinished_source() {
    is_unfinished(node, top + first_unfinished(part))
  } else {
    every path: AnyPath {
      not (top.is_prefix_of(path.names) and is_unfinished(node, path.names))
    }
  }

  if node_at(node, top) is some(part) and part.has_unfinished_source() {
    a_counted_source_is_unfinished(part)
    a_path_goes_through(node, top, first_unfinished(part))
  } else {
    prove every path: AnyPath {
      not (top.is_prefix_of(path.names) and is_unfinished(node, path.names))
    } by {
      if top.is_prefix_of(path.names) {
        spec rest = path.names[top.size..]
        an_unfinished_source_is_counted(node_at(node, top) else node, rest)
      }
    }
  }
}

// The start of a path, as far as it leads through branches.
pub spec fn source_on<Value: Owned, Error: Owned>(
  node: Node<Value, Error>,
  path: [Text],
) -> [Text] {
  :branch(branch) = node.body else return []
  if path.size == 0 { return [] }
  at = branch.positions.get(path[0]) else return []
  [path[0]] + source_on(branch.children[at], path[1..])
}

pub proof fn a_source_has_a_demand_until_it_ends<Value: Owned, Error: Owned>(
  now: Node<Value, Error>,
  later: Node<Value, Error>,
  path: [Text],
) {
  require can_become(now, later)
  claim if is_unfinished(now, path) {
    is_unfinished(later, path) == (outcome_at(later, path) is none)
  }

  // Any other unfinished source came with the follow-ups of one that was unfinished.
  claim if is_unfinished(later, path) and not is_unfinished(now, path) {
    parent = source_on(now, path)
    is_unfinished(now, parent)
      and outcome_at(later, parent) is some(:success(_))
      and follow_ups_at(later, parent) is not none
  }

  if now.body is :branch(branch)
      and later.body is :branch(grown)
      and path.size > 0
      and branch.positions.get(path[0]) is some(at) {
    a_source_has_a_demand_until_it_ends(branch.children[at], grown.children[at], path[1..])
  }
}
