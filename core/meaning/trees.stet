// Which nodes survive, the tree that they make, and what's found in it.
part of meaning

// Whether a node has what it needs if its unfinished sources all succeed, or else all fail.
pub spec fn survives<Value: Owned, Error: Owned>(
  node: Node<Value, Error>,
  rest_succeed: Bool,
) -> Bool {
  match node.body {
    :source(none) => rest_succeed
    :source(some(outcome)) => outcome is :success(_)
    :branch(branch) => is_enough(
      branch.rule,
      branch.children.count(child => survives(child, rest_succeed)),
    ) and every child in branch.children { not child.is_required or survives(child, rest_succeed) }
  }
}

// The tree that keeps every child that survives, apart from a fallback's later alternatives.
pub spec fn largest_tree<Value: Owned, Error: Owned>(node: Node<Value, Error>) -> Tree<Value>? {
  claim (result is not none) == survives(node, false)
  claim if result is some(tree) { tree.name == node.name }

  if not survives(node, false) { return none }
  match node.body {
    :source(some(:success(value))) => Tree { name: node.name, content: :value(value) }
    :source(_) => none
    :branch(branch) if branch.rule is :fallback => {
      first = try branch.children.find_where(child => survives(child, false))
      Tree { name: node.name, content: :choice(try largest_tree(branch.children[first])) }
    }
    :branch(branch) if branch.own_value is some(own) => Tree {
      name: node.name,
      content: :with_follow_ups(own.value, largest_trees(branch.children, branch.children.size)),
    }
    :branch(branch) => Tree {
      name: node.name,
      content: :parts(largest_trees(branch.children, branch.children.size)),
    }
  }
}

// The trees of those that survive among the first `count` nodes.
pub spec fn largest_trees<Value: Owned, Error: Owned>(
  nodes: [Node<Value, Error>],
  count: Int,
) -> [Tree<Value>] {
  claim result.size <= max(count, 0)

  if not 0 < count <= nodes.size { return [] }
  earlier = largest_trees(nodes, count - 1)
  if largest_tree(nodes[count - 1]) is some(tree) { earlier + [tree] } else { earlier }
}

pub spec fn parts_of<Value: Owned>(tree: Tree<Value>) -> [Tree<Value>] {
  match tree.content {
    :value(_) => []
    :parts(parts) | :with_follow_ups(_, parts) => parts
    :choice(chosen) => [chosen]
  }
}

// Whether a tree, at every level, has each required child and enough children for its rule.
pub spec fn lacks_nothing<Value: Owned, Error: Owned>(
  node: Node<Value, Error>,
  tree: Tree<Value>,
) -> Bool {
  :branch(branch) = node.body else return tree.content is :value(_)
  parts = parts_of(tree)
  is_enough(branch.rule, parts.size) and every child in branch.children {
    (not child.is_required or any part in parts { part.name == child.name })
      and every part in parts { part.name != child.name or lacks_nothing(child, part) }
  }
}

pub spec fn has_value<Value: Owned>(tree: Tree<Value>) -> Bool {
  match tree.content {
    :value(_) | :with_follow_ups(_, _) => true
    :parts(parts) => any part in parts { has_value(part) }
    :choice(chosen) => has_value(chosen)
  }
}

// Whether each alternative that's kept in a tree, at any level, has a value somewhere inside it,
// unless it has no source or is the last in its fallback.
pub spec fn keeps_no_empty_alternative<Value: Owned>(plan: Plan, tree: Tree<Value>) -> Bool {
  :branch(rule, children) = plan.shape else return true
  every at, child in children {
    every part in parts_of(tree) {
      if part.name == child.name {
        keeps_no_empty_alternative(child, part)
          and (has_value(part)
            or not has_source(child)
            or rule is not :fallback
            or at == children.size - 1)
      }
    }
  }
}

// The part of a tree that a path's names lead to.
pub spec fn subtree_at<Value: Owned>(tree: Tree<Value>, path: [Text]) -> Tree<Value>? {
  if path.size == 0 { return tree }
  parts = parts_of(tree)
  subtree_at(parts[try parts.find_where(part => part.name == path[0])], path[1..])
}

pub spec fn chosen_subtree<Value: Owned>(tree: Tree<Value>) -> Tree<Value> {
  if tree.content is :choice(chosen) { chosen_subtree(chosen) } else { tree }
}

// The node at a path, if it and all the nodes above it survive, and no fallback passes it over.
pub spec fn kept_at<Value: Owned, Error: Owned>(
  node: Node<Value, Error>,
  path: [Text],
) -> Node<Value, Error>? {
  claim if result is some(kept) {
    survives(kept, false) and identical(result, node_at(node, path))
  }

  if not survives(node, false) { return none }
  if path.size == 0 { return node }
  :branch(branch) = node.body else return none
  at = try branch.positions.get(path[0])
  if branch.rule is :fallback
      and branch.children.find_where(child => survives(child, false)) != at {
    return none
  }

  kept_at(branch.children[at], path[1..])
}

// The node that stands in for this one, once every fallback has taken its first survivor.
pub spec fn chosen_node<Value: Owned, Error: Owned>(
  node: Node<Value, Error>,
) -> Node<Value, Error> {
  :branch(branch) = node.body else return node
  if branch.rule is not :fallback { return node }
  first = branch.children.find_where(child => survives(child, false)) else return node
  chosen_node(branch.children[first])
}
