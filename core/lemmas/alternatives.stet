// A node that can fail survives only with a value, so a valid plan's fallbacks hide no backup.
import ../meaning {
  always_survives, has_value, is_well_formed, keeps_no_empty_alternative, largest_tree,
  largest_trees, needs_child, parts_of, survives,
}
import ../node { Node }
import ../plan { Plan }
import ../tree { Tree }
import ./layout { a_layout_gives_the_plan, has_plan }
import ./survival { largest_trees_are_the_survivors }

pub proof fn kept_alternatives_have_values<Value: Owned, Error: Owned>(
  plan: Plan,
  node: Node<Value, Error>,
  tree: Tree<Value>,
) {
  require is_well_formed(plan), has_plan(node, plan)
  require identical(largest_tree(node), some(tree))
  claim keeps_no_empty_alternative(plan, tree)

  if plan.shape is :branch(rule, plans) and node.body is :branch(branch) {
    if rule is not :fallback {
      largest_trees_are_the_survivors(branch.children, branch.children.size)
    }

    prove every at in 0..plans.size {
      every part in parts_of(tree) {
        if part.name == plans[at].name {
          keeps_no_empty_alternative(plans[at], part)
            and (has_value(part) or always_survives(plans[at]))
        }
      }
    } by {
      a_layout_gives_the_plan(branch.children[at], plans[at], needs_child(rule, plans[at]))
      if largest_tree(branch.children[at]) is some(kept) {
        kept_alternatives_have_values(plans[at], branch.children[at], kept)
        an_empty_survivor_always_survives(plans[at], branch.children[at], kept)
      }
    }
  }
}

proof fn an_empty_survivor_always_survives<Value: Owned, Error: Owned>(
  plan: Plan,
  node: Node<Value, Error>,
  tree: Tree<Value>,
) {
  require is_well_formed(plan), has_plan(node, plan)
  require identical(largest_tree(node), some(tree))
  claim has_value(tree) or always_survives(plan)

  if plan.shape is :branch(rule, plans) and node.body is :branch(branch) and not has_value(tree) {
    prove every at in 0..plans.size {
      if largest_tree(branch.children[at]) is some(part) {
        has_value(part) or always_survives(plans[at])
      }
    } by {
      a_layout_gives_the_plan(branch.children[at], plans[at], needs_child(rule, plans[at]))
      if largest_tree(branch.children[at]) is some(part) {
        an_empty_survivor_always_survives(plans[at], branch.children[at], part)
      }
    }

    // A fallback needs only the child that it chose. Any other branch keeps all of its survivors.
    if rule is not :fallback {
      no_value_is_left_out(branch.children, branch.children.size)
      prove every at in 0..plans.size {
        not survives(branch.children[at], false) or always_survives(plans[at])
      }

      prove every at in 0..plans.size {
        branch.children[at].is_required == needs_child(rule, plans[at])
      } by {
        a_layout_gives_the_plan(branch.children[at], plans[at], needs_child(rule, plans[at]))
      }

      prove branch.children.count(child => survives(child, false))
        <= plans.count(child => always_survives(child))
    }
  }
}

proof fn no_value_is_left_out<Value: Owned, Error: Owned>(nodes: [Node<Value, Error>], count: Int) {
  require 0 <= count <= nodes.size
  require every tree in largest_trees(nodes, count) { not has_value(tree) }
  claim every at in 0..count {
    if largest_tree(nodes[at]) is some(tree) { not has_value(tree) }
  }

  if count > 0 { no_value_is_left_out(nodes, count - 1) }
}
