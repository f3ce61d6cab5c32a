// A path in the surviving tree leads to what survives of the node at that path in the plan.
import ../meaning {
  chosen_node, chosen_subtree, kept_at, largest_tree, parts_of, subtree_at, survives,
}
import ../node { Node }
import ../tree { Tree }
import ./survival { largest_trees_are_the_survivors }

pub proof fn subtrees_are_the_kept_nodes<Value: Owned, Error: Owned>(
  node: Node<Value, Error>,
  tree: Tree<Value>,
  path: [Text],
) {
  require identical(largest_tree(node), some(tree))
  claim if kept_at(node, path) is some(kept) {
    identical(subtree_at(tree, path), largest_tree(kept))
  } else {
    subtree_at(tree, path) is none
  }

  if path.size > 0 and node.body is :branch(branch) {
    if branch.rule is not :fallback {
      largest_trees_are_the_survivors(branch.children, branch.children.size)
    }

    spec parts = parts_of(tree)
    if parts.find_where(part => part.name == path[0]) is some(found) {
      prove any child in branch.children { identical(largest_tree(child), some(parts[found])) }
      prove branch.positions.get(path[0]) is not none
      if branch.positions.get(path[0]) is some(at) {
        subtrees_are_the_kept_nodes(branch.children[at], parts[found], path[1..])
      }
    }
  }
}

pub proof fn choices_are_the_first_survivors<Value: Owned, Error: Owned>(node: Node<Value, Error>) {
  claim if largest_tree(node) is some(tree) {
    identical(largest_tree(chosen_node(node)), some(chosen_subtree(tree)))
  }

  if node.body is :branch(branch)
      and branch.children.find_where(child => survives(child, false)) is some(first) {
    choices_are_the_first_survivors(branch.children[first])
  }
}
