// What it takes to survive: the code's counts agree with it, and the tree holds just the survivors.
import ../meaning { is_enough, lacks_nothing, largest_tree, largest_trees, parts_of, survives }
import ../node { Branch, Node }

pub proof fn status_is_exact<Value: Owned, Error: Owned>(node: Node<Value, Error>) {
  claim (node.status() is :usable) == survives(node, false)
  claim (node.status() is :lost) == not survives(node, true)
  claim if node.body is :branch(branch) {
    branch.contenders.last
        == (branch.children.find_where(child => survives(child, false)) else branch.children.size)
      and branch.contenders.first
        == (branch.children.find_where(child => survives(child, true)) else branch.children.size)
  }

  if node.body is :branch(branch) {
    prove every child in branch.children {
      (child.status() is :usable) == survives(child, false)
        and (child.status() is :lost) == not survives(child, true)
    } by {
      status_is_exact(child)
    }

    prove (branch.children.count(child => child.is_required and child.status() is :lost) == 0
        and branch.children.count(child => child.is_required and child.status() is :undecided) == 0)
      == every child in branch.children { not child.is_required or survives(child, false) }
    prove (branch.children.count(child => child.is_required and child.status() is :lost) == 0)
      == every child in branch.children { not child.is_required or survives(child, true) }

    prove branch.children.count(child => survives(child, false))
      == branch.children.count(child => child.status() is :usable)
    prove branch.children.count(child => survives(child, true))
        + branch.children.count(child => child.status() is :lost)
      == branch.children.size
  }
}

pub proof fn shortfall_is_exact<Value: Owned, Error: Owned>(branch: Branch<Value, Error>) {
  claim branch.falls_short()
    == not is_enough(branch.rule, branch.children.count(child => survives(child, true)))

  prove every child in branch.children {
    (child.status() is :lost) == not survives(child, true)
  } by {
    status_is_exact(child)
  }
}

pub proof fn largest_tree_lacks_nothing<Value: Owned, Error: Owned>(node: Node<Value, Error>) {
  claim if largest_tree(node) is some(tree) { lacks_nothing(node, tree) }

  if node.body is :branch(branch) {
    prove every child in branch.children {
      if largest_tree(child) is some(tree) { lacks_nothing(child, tree) }
    } by {
      largest_tree_lacks_nothing(child)
    }

    if largest_tree(node) is some(tree) {
      if branch.rule is not :fallback {
        largest_trees_are_the_survivors(branch.children, branch.children.size)
      }

      prove every part in parts_of(tree) {
        any child in branch.children { identical(largest_tree(child), some(part)) }
      }

      prove every child in branch.children {
        every part in parts_of(tree) {
          part.name != child.name or identical(largest_tree(child), some(part))
        }
      }
    }
  }
}

pub proof fn largest_trees_are_the_survivors<Value: Owned, Error: Owned>(
  nodes: [Node<Value, Error>],
  count: Int,
) {
  require 0 <= count <= nodes.size

  spec trees = largest_trees(nodes, count)

  claim trees.size == nodes[..count].count(node => survives(node, false))
  claim every tree in trees {
    any at in 0..count { identical(largest_tree(nodes[at]), some(tree)) }
  }

  claim every at in 0..count {
    not survives(nodes[at], false) or any tree in trees { tree.name == nodes[at].name }
  }

  if count > 0 { largest_trees_are_the_survivors(nodes, count - 1) }
}

pub proof fn a_fallback_needs_one_survivor<Value: Owned, Error: Owned>(node: Node<Value, Error>) {
  claim if node.body is :branch(branch) and branch.rule is :fallback {
    survives(node, false)
      == (branch.children.find_where(child => survives(child, false)) is not none)
  }
}

pub proof fn same_survivors<Value: Owned, Error: Owned>(
  a: [Node<Value, Error>],
  b: [Node<Value, Error>],
  rest_succeed: Bool,
) {
  require a.size == b.size,
    every at in 0..a.size {
      a[at].is_required == b[at].is_required
        and survives(a[at], rest_succeed) == survives(b[at], rest_succeed)
    }

  claim (every child in a { not child.is_required or survives(child, rest_succeed) })
    == every child in b { not child.is_required or survives(child, rest_succeed) }
  claim a.count(child => survives(child, rest_succeed))
    == b.count(child => survives(child, rest_succeed))
}

pub proof fn same_trees<Value: Owned, Error: Owned>(
  a: [Node<Value, Error>],
  b: [Node<Value, Error>],
  count: Int,
) {
  require a.size == b.size,
    every at in 0..a.size { identical(largest_tree(a[at]), largest_tree(b[at])) }
  claim identical(largest_trees(a, count), largest_trees(b, count))

  if count > 0 { same_trees(a, b, count - 1) }
}
