// Ties the counts that the code keeps to what it means to survive.
import ../meaning { is_enough, lacks_nothing, largest_tree, largest_trees, parts_of, survives }
import ../node { Branch, Node }

pub proof fn status_is_exact<Value: Owned, Error: Owned>(node: Node<Value, Error>) {
  claim (node.status() is :usable) == survives(node, false)
  claim (node.status() is :lost) == not survives(node, true)
  claim if node.body is :branch(branch) {
    branch.contenders.last
        == (branch.children.find_where(child => survives(child, false)) else branch.children.size)
      and branch.contenders.first
        == (branch.children.find_where(child => survives(child, true)) else branch.children.size)
  }

  if node.body is :branch(branch) {
    prove every child in branch.children {
      (child.status() is :usable) == survives(child, false)
        and (child.status() is :lost) == not survives(child, true)
    } by {
      status_is_exact(child)
    }

    prove (branch.children.count(child => child.is_required and child.status() is :lost) == 0
        and branch.children.count(child => child.is_required and child.status() is :undecided) == 0)
      == every child in branch.children { not child.is_required or survives(child, false) }
    prove (branch.children.count(child => child.is_required and child.status() is :lost) == 0)
      == every child in branch.children { not child.is_required or survives(child, true) }

    prove branch.children.count(child => survives(child, false))
      == branch.children.count(child => child.status() is :usable)
    prove branch.children.count(child => survives(child, true))
        + branch.children.count(child => child.status() is :lost)
      == branch.children.size
  }
}

pub proof fn shortfall_is_exact<Value: Owned, Error: Owned>(branch: Branch<Value, Error>) {
  claim branch.falls_short()
    == not is_enough(branch.rule, branch.children.count(child => survives(child, true)))

  prove every child in branch.children {
    (child.status() is :lost) == not survives(child, true)
  } by {
    status_is_exact(child)
  }
}

pub proof fn largest_tree_lacks_nothing<Value: Owned, Error: Owned>(node: Node<Value, Error>) {
  claim if largest_tree(node) is some(tree) { lacks_nothing(node, tree) }

  if node.body is :branch(branch) {
    prove every child in branch.children {
      if largest_tree(child) is some(tree) { lacks_nothing(child, tree) }
    } by {
      largest_tree_lacks_nothing(child)
    }

    if largest_tree(node) is some(tree) {
      if branch.rule is not :fallback {
        largest_trees_are_the_survivors(branch.children, branch.children.size)
      }

      prove every part in parts_of(tree) {
        any child in branch.children { identical(largest_tree(child), some(part)) }
      }

      prove every child in branch.children {
        every part in parts_of(tree) {
          part.name != child.name or identical(largest_tree(child), some(part))
        }
      }
    }
  }
}

pub proof fn largest_trees_are_the_survivors<Value: Owned, Error: Owned>(
  nodes: [Node<Value, Error>],
  count: Int,
) {
  require 0 <= count <= nodes.size

  spec trees = largest_trees(nodes, count)

  claim trees.size == nodes[..count].count(node => survives(node, false))
  claim every tree in trees {
    any at in 0..count { identical(largest_tree(nodes[at]), some(tree)) }
  }

  claim every at in 0..count {
    not survives(nodes[at], false) or any tree in trees { tree.name == nodes[at].name }
  }

  if count > 0 { largest_trees_are_the_survivors(nodes, count - 1) }
}
