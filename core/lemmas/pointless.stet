// Work that's called pointless can't change the surviving tree.
import ../meaning {
  AnyPath, can_become, drops_child, ends_alike, is_dropped, largest_tree, largest_trees, survives,
}
import ../node { Node }
import ./layout { layouts_last }
import ./order { can_stay, reports_decide_the_state }
import ./survival { status_is_exact }

// Two futures that differ only in work that's been dropped have the same tree.
pub proof fn dropped_work_is_ignored<Value: Owned, Error: Owned>(
  now: Node<Value, Error>,
  a: Node<Value, Error>,
  b: Node<Value, Error>,
) {
  require can_become(now, a), can_become(now, b)
  require every path: AnyPath { is_dropped(now, path.names) or ends_alike(a, b, path.names) }

  claim identical(largest_tree(a), largest_tree(b))

  if now.body is :branch(branch) and a.body is :branch(left) and b.body is :branch(right) {
    prove every at in 0..branch.children.size {
      if not drops_child(now, at) {
        identical(largest_tree(left.children[at]), largest_tree(right.children[at]))
      }
    } by {
      spec child = branch.children[at]
      prove can_become(child, left.children[at]) and can_become(child, right.children[at])
      prove every path: AnyPath {
        is_dropped(child, path.names)
          or ends_alike(left.children[at], right.children[at], path.names)
      } by {
        spec whole = [child.name] + path.names
        prove is_dropped(now, whole) or ends_alike(a, b, whole)
      }

      dropped_work_is_ignored(child, left.children[at], right.children[at])
    }

    dropped_children_are_ignored(now, a, b)
  } else {
    // A source drops nothing below it, so both futures have the same reports from here down.
    layouts_last(now, a)

    // Both also have the layout that they started with.
    layouts_last(now, b)
    reports_decide_the_state(a, b)
  }
}

// A settled node has the same tree in every future.
pub proof fn settled_is_final<Value: Owned, Error: Owned>(
  now: Node<Value, Error>,
  later: Node<Value, Error>,
) {
  require now.is_settled(), can_become(now, later)
  claim identical(largest_tree(now), largest_tree(later))

  if now.body is :branch(branch) and later.body is :branch(grown) {
    prove every at in 0..branch.children.size {
      drops_child(now, at) or branch.children[at].is_settled()
    } by {
      settled_children(now)
    }

    prove every at in 0..branch.children.size {
      if not drops_child(now, at) {
        identical(largest_tree(branch.children[at]), largest_tree(grown.children[at]))
      }
    } by {
      settled_is_final(branch.children[at], grown.children[at])
    }

    can_stay(now)
    dropped_children_are_ignored(now, now, later)
  }
}

pub proof fn settled_children<Value: Owned, Error: Owned>(node: Node<Value, Error>) {
  require node.is_settled()
  claim node.status() is not :undecided
  claim if node.body is :branch(branch) {
    every at, child in branch.children { drops_child(node, at) or child.is_settled() }
  }

  status_is_exact(node)
  if node.body is :branch(branch) {
    prove every child in branch.children {
      if child.is_settled() { child.status() is not :undecided }
    } by {
      settled_children(child)
    }

    if branch.status() is not :lost {
      if branch.rule is :fallback {
        spec first = branch.contenders.first
        prove first < branch.children.size and branch.children[first].status() is :usable
        prove branch.contenders.last == first
        prove branch.children.count(child => child.status() is :usable) > 0
        prove branch.children.count(child => child.is_required and child.status() is :undecided)
          == 0
      } else {
        prove every child in branch.children { child.is_settled() }
        prove branch.children.count(child => child.is_required and child.status() is :undecided)
          == 0
        prove branch.children.count(child => child.status() is :usable)
            + branch.children.count(child => child.status() is :lost)
          == branch.children.size
      }
    }
  }
}

pub proof fn dropped_children_are_ignored<Value: Owned, Error: Owned>(
  now: Node<Value, Error>,
  a: Node<Value, Error>,
  b: Node<Value, Error>,
) {
  require can_become(now, a), can_become(now, b)
  require now.body is :branch(_)
  require a.body is :branch(left)
    and b.body is :branch(right)
    and left.children.size == right.children.size
    and every at in 0..left.children.size {
      drops_child(now, at)
        or identical(largest_tree(left.children[at]), largest_tree(right.children[at]))
    }

  claim identical(largest_tree(a), largest_tree(b))

  decisions_last(now, a)
  decisions_last(now, b)
  if survives(now, true)
      and now.body is :branch(branch)
      and a.body is :branch(left)
      and b.body is :branch(right) {
    prove every at in 0..branch.children.size {
      drops_child(now, at)
        or survives(left.children[at], false) == survives(right.children[at], false)
    }

    if branch.rule is :fallback {
      if branch.children.find_where(child => survives(child, false)) is some(first) {
        decisions_last(branch.children[first], left.children[first])
      }

      a_fallback_needs_one_survivor(a)
      a_fallback_needs_one_survivor(b)
    } else {
      same_trees(left.children, right.children, branch.children.size)
      same_survivors(left.children, right.children, false)
    }
  }
}

pub proof fn a_fallback_needs_one_survivor<Value: Owned, Error: Owned>(node: Node<Value, Error>) {
  claim if node.body is :branch(branch) and branch.rule is :fallback {
    survives(node, false)
      == (branch.children.find_where(child => survives(child, false)) is not none)
  }
}

pub proof fn same_survivors<Value: Owned, Error: Owned>(
  a: [Node<Value, Error>],
  b: [Node<Value, Error>],
  rest_succeed: Bool,
) {
  require a.size == b.size,
    every at in 0..a.size {
      a[at].is_required == b[at].is_required
        and survives(a[at], rest_succeed) == survives(b[at], rest_succeed)
    }

  claim (every child in a { not child.is_required or survives(child, rest_succeed) })
    == every child in b { not child.is_required or survives(child, rest_succeed) }
  claim a.count(child => survives(child, rest_succeed))
    == b.count(child => survives(child, rest_succeed))
}

proof fn same_trees<Value: Owned, Error: Owned>(
  a: [Node<Value, Error>],
  b: [Node<Value, Error>],
  count: Int,
) {
  require a.size == b.size,
    every at in 0..a.size { identical(largest_tree(a[at]), largest_tree(b[at])) }
  claim identical(largest_trees(a, count), largest_trees(b, count))

  if count > 0 { same_trees(a, b, count - 1) }
}

// A node that can't fail survives in every future, and one that can't survive does so in none.
pub proof fn decisions_last<Value: Owned, Error: Owned>(
  now: Node<Value, Error>,
  later: Node<Value, Error>,
) {
  require can_become(now, later)
  claim if survives(now, false) { survives(later, false) }
  claim if survives(later, false) { survives(now, true) }
  claim if survives(later, true) { survives(now, true) }

  if now.body is :branch(branch) and later.body is :branch(grown) {
    prove every at, child in branch.children {
      grown.children[at].is_required == child.is_required
        and (not survives(child, false) or survives(grown.children[at], false))
        and (not survives(grown.children[at], false) or survives(child, true))
        and (not survives(grown.children[at], true) or survives(child, true))
    } by {
      decisions_last(child, grown.children[at])
    }

    prove branch.children.count(child => survives(child, false))
      <= grown.children.count(child => survives(child, false))
    prove grown.children.count(child => survives(child, false))
      <= branch.children.count(child => survives(child, true))
    prove grown.children.count(child => survives(child, true))
      <= branch.children.count(child => survives(child, true))
  }
}
