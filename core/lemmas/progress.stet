// A run is settled exactly when nothing is needed, and it can only take so many reports.
import ../meaning { AnyPath, demand_at, drops_child }
import ../node { Node, Outcome }
import ./pointless { settled_children }
import ./route { changes_only }
import ./survival { status_is_exact }
import ./wanted { is_wanted }

// The path of a source that a node is waiting for, if it isn't settled.
pub spec fn awaited<Value: Owned, Error: Owned>(node: Node<Value, Error>) -> [Text] {
  :branch(branch) = node.body else return []
  at = if branch.rule is :fallback {
    branch.contenders.first
  } else {
    branch.children.find_where(child => not child.is_settled()) else branch.children.size
  }

  if at >= branch.children.size { return [] }
  [branch.children[at].name] + awaited(branch.children[at])
}

pub proof fn an_unsettled_node_needs_a_source<Value: Owned, Error: Owned>(
  node: Node<Value, Error>,
) {
  claim node.is_settled() or demand_at(node, awaited(node)) == :needed

  if node.body is :branch(branch) and not node.is_settled() {
    status_is_exact(node)
    spec at = if branch.rule is :fallback {
      branch.contenders.first
    } else {
      branch.children.find_where(child => not child.is_settled()) else branch.children.size
    }

    an_unsettled_node_needs_a_source(branch.children[at])
  }
}

pub proof fn a_settled_node_wants_nothing<Value: Owned, Error: Owned>(node: Node<Value, Error>) {
  claim if node.is_settled() {
    every path: AnyPath { not is_wanted(node, path.names, :standby) }
  }

  if node.is_settled() {
    prove every path: AnyPath { not is_wanted(node, path.names, :standby) } by {
      a_settled_node_ignores(node, path.names)
    }
  }
}

proof fn a_settled_node_ignores<Value: Owned, Error: Owned>(
  node: Node<Value, Error>,
  path: [Text],
) {
  require node.is_settled()
  claim not is_wanted(node, path, :standby)

  if node.body is :branch(branch) and path.size > 0 and branch.positions.get(path[0]) is some(at) {
    settled_children(node)
    if not drops_child(node, at) { a_settled_node_ignores(branch.children[at], path[1..]) }
  }
}

pub spec fn unfinished_count<Value: Owned, Error: Owned>(node: Node<Value, Error>) -> Int {
  claim result >= 0

  match node.body {
    :source(outcome) => if outcome is none { 1 } else { 0 }
    :branch(branch) => branch.children.sum(child => unfinished_count(child))
  }
}

pub proof fn a_report_finishes_one_source<Value: Owned, Error: Owned>(
  before: Node<Value, Error>,
  after: Node<Value, Error>,
  path: [Text],
  outcome: Outcome<Value, Error>,
) {
  require changes_only(before, after, path, :source(outcome))
  claim unfinished_count(after) == unfinished_count(before) - 1

  if before.body is :branch(was)
      and after.body is :branch(now)
      and was.positions.get(path[0]) is some(at) {
    a_report_finishes_one_source(was.children[at], now.children[at], path[1..], outcome)
  }
}
