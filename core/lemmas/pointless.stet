// Work that's called pointless can't change the surviving tree.
import ../meaning {
  AnyPath, can_become, drops_child, ends_alike, is_dropped, largest_tree, survives,
}
import ../node { Node }
import ./futures { decisions_last, layouts_last }
import ./order { reports_decide_the_state }
import ./survival { a_fallback_needs_one_survivor, same_survivors, same_trees }

// Two futures that differ only in work that's been dropped have the same tree.
pub proof fn dropped_work_is_ignored<Value: Owned, Error: Owned>(
  now: Node<Value, Error>,
  a: Node<Value, Error>,
  b: Node<Value, Error>,
) {
  require can_become(now, a), can_become(now, b)
  require every path: AnyPath { is_dropped(now, path.names) or ends_alike(a, b, path.names) }

  claim identical(largest_tree(a), largest_tree(b))

  if now.body is :branch(branch) and a.body is :branch(left) and b.body is :branch(right) {
    prove every at in 0..branch.children.size {
      if not drops_child(now, at) {
        identical(largest_tree(left.children[at]), largest_tree(right.children[at]))
      }
    } by {
      spec child = branch.children[at]
      prove can_become(child, left.children[at]) and can_become(child, right.children[at])
      prove every path: AnyPath {
        is_dropped(child, path.names)
          or ends_alike(left.children[at], right.children[at], path.names)
      } by {
        spec whole = [child.name] + path.names
        prove is_dropped(now, whole) or ends_alike(a, b, whole)
      }

      dropped_work_is_ignored(child, left.children[at], right.children[at])
    }

    dropped_children_are_ignored(now, a, b)
  } else {
    // A source drops nothing below it, so both futures have the same reports from here down.
    layouts_last(now, a)

    // Both also have the layout that they started with.
    layouts_last(now, b)
    reports_decide_the_state(a, b)
  }
}

pub proof fn dropped_children_are_ignored<Value: Owned, Error: Owned>(
  now: Node<Value, Error>,
  a: Node<Value, Error>,
  b: Node<Value, Error>,
) {
  require can_become(now, a), can_become(now, b)
  require now.body is :branch(_)
  require a.body is :branch(left)
    and b.body is :branch(right)
    and left.children.size == right.children.size
    and every at in 0..left.children.size {
      drops_child(now, at)
        or identical(largest_tree(left.children[at]), largest_tree(right.children[at]))
    }

  claim identical(largest_tree(a), largest_tree(b))

  decisions_last(now, a)
  decisions_last(now, b)
  if survives(now, true)
      and now.body is :branch(branch)
      and a.body is :branch(left)
      and b.body is :branch(right) {
    prove every at in 0..branch.children.size {
      drops_child(now, at)
        or survives(left.children[at], false) == survives(right.children[at], false)
    }

    if branch.rule is :fallback {
      if branch.children.find_where(child => survives(child, false)) is some(first) {
        decisions_last(branch.children[first], left.children[first])
      }

      a_fallback_needs_one_survivor(a)
      a_fallback_needs_one_survivor(b)
    } else {
      same_trees(left.children, right.children, branch.children.size)
      same_survivors(left.children, right.children, false)
    }
  }
}
