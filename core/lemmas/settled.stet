// A node is settled exactly when nothing in it is needed, and its tree is then final.
import ../meaning { AnyPath, can_become, demand_at, drops_child, largest_tree }
import ../node { Node }
import ./futures { can_stay }
import ./pointless { dropped_children_are_ignored }
import ./survival { status_is_exact }
import ./wanted_sources { is_wanted }

// The path of a source that a node is waiting for, if it isn't settled.
pub spec fn awaited<Value: Owned, Error: Owned>(node: Node<Value, Error>) -> [Text] {
  :branch(branch) = node.body else return []
  at = if branch.rule is :fallback {
    branch.contenders.first
  } else {
    branch.children.find_where(child => not child.is_settled()) else branch.children.size
  }

  if at >= branch.children.size { return [] }
  [branch.children[at].name] + awaited(branch.children[at])
}

pub proof fn settled_children<Value: Owned, Error: Owned>(node: Node<Value, Error>) {
  require node.is_settled()
  claim node.status() is not :undecided
  claim if node.body is :branch(branch) {
    every at, child in branch.children { drops_child(node, at) or child.is_settled() }
  }

  status_is_exact(node)
  if node.body is :branch(branch) {
    prove every child in branch.children {
      if child.is_settled() { child.status() is not :undecided }
    } by {
      settled_children(child)
    }

    if branch.status() is not :lost {
      if branch.rule is :fallback {
        spec first = branch.contenders.first
        prove first < branch.children.size and branch.children[first].status() is :usable
        prove branch.contenders.last == first
        prove branch.children.count(child => child.status() is :usable) > 0
        prove branch.children.count(child => child.is_required and child.status() is :undecided)
          == 0
      } else {
        prove every child in branch.children { child.is_settled() }
        prove branch.children.count(child => child.is_required and child.status() is :undecided)
          == 0
        prove branch.children.count(child => child.status() is :usable)
            + branch.children.count(child => child.status() is :lost)
          == branch.children.size
      }
    }
  }
}

pub proof fn an_unsettled_node_needs_a_source<Value: Owned, Error: Owned>(
  node: Node<Value, Error>,
) {
  claim node.is_settled() or demand_at(node, awaited(node)) == :needed

  if node.body is :branch(branch) and not node.is_settled() {
    status_is_exact(node)
    spec at = if branch.rule is :fallback {
      branch.contenders.first
    } else {
      branch.children.find_where(child => not child.is_settled()) else branch.children.size
    }

    an_unsettled_node_needs_a_source(branch.children[at])
  }
}

pub proof fn a_settled_node_wants_nothing<Value: Owned, Error: Owned>(node: Node<Value, Error>) {
  claim if node.is_settled() {
    every path: AnyPath { not is_wanted(node, path.names, :standby) }
  }

  if node.is_settled() {
    prove every path: AnyPath { not is_wanted(node, path.names, :standby) } by {
      a_settled_node_ignores(node, path.names)
    }
  }
}

proof fn a_settled_node_ignores<Value: Owned, Error: Owned>(
  node: Node<Value, Error>,
  path: [Text],
) {
  require node.is_settled()
  claim not is_wanted(node, path, :standby)

  if node.body is :branch(branch) and path.size > 0 and branch.positions.get(path[0]) is some(at) {
    settled_children(node)
    if not drops_child(node, at) { a_settled_node_ignores(branch.children[at], path[1..]) }
  }
}

// A settled node has the same tree in every future.
pub proof fn settled_is_final<Value: Owned, Error: Owned>(
  now: Node<Value, Error>,
  later: Node<Value, Error>,
) {
  require now.is_settled(), can_become(now, later)
  claim identical(largest_tree(now), largest_tree(later))

  if now.body is :branch(branch) and later.body is :branch(grown) {
    prove every at in 0..branch.children.size {
      drops_child(now, at) or branch.children[at].is_settled()
    } by {
      settled_children(now)
    }

    prove every at in 0..branch.children.size {
      if not drops_child(now, at) {
        identical(largest_tree(branch.children[at]), largest_tree(grown.children[at]))
      }
    } by {
      settled_is_final(branch.children[at], grown.children[at])
    }

    can_stay(now)
    dropped_children_are_ignored(now, now, later)
  }
}
