// What stays true of a node in every future, which is any node that it `can_become`.
import ../meaning {
  AnyPath, can_become, drops_child, ends_alike, holds_back_child, is_unfinished, largest_tree,
  layout_of, outcome_at, survives,
}
import ../node { Node }
import ./pointless { dropped_children_are_ignored }

pub proof fn can_stay<Value: Owned, Error: Owned>(node: Node<Value, Error>) {
  claim can_become(node, node)

  if node.body is :branch(branch) {
    prove every child in branch.children { can_become(child, child) } by { can_stay(child) }
  }
}

pub proof fn changes_add_up<Value: Owned, Error: Owned>(
  a: Node<Value, Error>,
  b: Node<Value, Error>,
  c: Node<Value, Error>,
) {
  require can_become(a, b), can_become(b, c)
  claim can_become(a, c)

  if a.body is :branch(first) and b.body is :branch(second) and c.body is :branch(third) {
    prove every at in 0..first.children.size {
      can_become(first.children[at], third.children[at])
    } by {
      changes_add_up(first.children[at], second.children[at], third.children[at])
    }
  }
}

// A node that can't fail survives in every future, and one that can't survive does so in none.
pub proof fn decisions_last<Value: Owned, Error: Owned>(
  now: Node<Value, Error>,
  later: Node<Value, Error>,
) {
  require can_become(now, later)
  claim if survives(now, false) { survives(later, false) }
  claim if survives(later, false) { survives(now, true) }
  claim if survives(later, true) { survives(now, true) }

  if now.body is :branch(branch) and later.body is :branch(grown) {
    prove every at, child in branch.children {
      grown.children[at].is_required == child.is_required
        and (not survives(child, false) or survives(grown.children[at], false))
        and (not survives(grown.children[at], false) or survives(child, true))
        and (not survives(grown.children[at], true) or survives(child, true))
    } by {
      decisions_last(child, grown.children[at])
    }

    prove branch.children.count(child => survives(child, false))
      <= grown.children.count(child => survives(child, false))
    prove grown.children.count(child => survives(child, false))
      <= branch.children.count(child => survives(child, true))
    prove grown.children.count(child => survives(child, true))
      <= branch.children.count(child => survives(child, true))
  }
}

pub proof fn verdicts_on_a_child_last<Value: Owned, Error: Owned>(
  now: Node<Value, Error>,
  later: Node<Value, Error>,
  at: Int,
) {
  require can_become(now, later), now.body is :branch(_)
  claim if drops_child(now, at) { drops_child(later, at) }
  claim if holds_back_child(later, at) { holds_back_child(now, at) }

  decisions_last(now, later)
  if now.body is :branch(branch) and later.body is :branch(grown) {
    if branch.children.find_where(child => survives(child, false)) is some(first) {
      decisions_last(branch.children[first], grown.children[first])
    }

    if grown.children.find_where(child => survives(child, true)) is some(first) {
      decisions_last(branch.children[first], grown.children[first])
    }
  }
}

pub proof fn layouts_last<Value: Owned, Error: Owned>(
  now: Node<Value, Error>,
  later: Node<Value, Error>,
) {
  require can_become(now, later)
  claim layout_of(now) == layout_of(later)
  claim if now.body is :branch(branch) and later.body is :branch(grown) {
    branch.children.map(child => layout_of(child)) == grown.children.map(child => layout_of(child))
  }

  if now.body is :branch(branch) and later.body is :branch(grown) {
    prove every at, child in branch.children {
      layout_of(child) == layout_of(grown.children[at])
    } by {
      layouts_last(child, grown.children[at])
    }
  }
}

pub proof fn reports_last<Value: Owned, Error: Owned>(
  now: Node<Value, Error>,
  later: Node<Value, Error>,
  path: [Text],
) {
  require can_become(now, later)
  claim outcome_at(now, path) is none or ends_alike(now, later, path)

  layouts_last(now, later)
  if now.body is :branch(branch)
      and later.body is :branch(grown)
      and path.size > 0
      and branch.positions.get(path[0]) is some(at) {
    reports_last(branch.children[at], grown.children[at], path[1..])
  }
}

pub proof fn an_untouched_node_stays<Value: Owned, Error: Owned>(
  before: Node<Value, Error>,
  after: Node<Value, Error>,
) {
  require can_become(before, after)
  require every path: AnyPath {
    is_unfinished(after, path.names) == is_unfinished(before, path.names)
  }

  claim identical(before, after)

  if before.body is :branch(was) and after.body is :branch(now) {
    prove every at in 0..was.children.size { identical(was.children[at], now.children[at]) } by {
      prove every path: AnyPath {
        is_unfinished(now.children[at], path.names) == is_unfinished(was.children[at], path.names)
      } by {
        spec whole = [was.children[at].name] + path.names
        prove is_unfinished(after, whole) == is_unfinished(before, whole)
      }

      an_untouched_node_stays(was.children[at], now.children[at])
    }
  }
}

pub proof fn failures_leave_the_tree<Value: Owned, Error: Owned>(
  now: Node<Value, Error>,
  later: Node<Value, Error>,
) {
  require can_become(now, later)
  require every path: AnyPath {
    outcome_at(later, path.names) is not some(:success(_))
      or outcome_at(now, path.names) is not none
  }

  claim identical(largest_tree(now), largest_tree(later))

  if now.body is :branch(branch) and later.body is :branch(grown) {
    prove every at in 0..branch.children.size {
      identical(largest_tree(branch.children[at]), largest_tree(grown.children[at]))
    } by {
      spec child = branch.children[at]
      prove every path: AnyPath {
        outcome_at(grown.children[at], path.names) is not some(:success(_))
          or outcome_at(child, path.names) is not none
      } by {
        spec whole = [child.name] + path.names
        prove outcome_at(later, whole) is not some(:success(_))
          or outcome_at(now, whole) is not none
      }

      failures_leave_the_tree(child, grown.children[at])
    }

    can_stay(now)
    dropped_children_are_ignored(now, now, later)
  }
}
