// What a run has been told so far, and how a report or a give-up may change that.
part of meaning

pub spec fn node_at<Value: Owned, Error: Owned>(
  node: Node<Value, Error>,
  path: [Text],
) -> Node<Value, Error>? {
  if path.size == 0 { return node }
  :branch(branch) = node.body else return none
  node_at(branch.children[try branch.positions.get(path[0])], path[1..])
}

// Whether a node was planned as a source, whatever has been reported of it.
pub spec fn is_source<Value: Owned, Error: Owned>(node: Node<Value, Error>) -> Bool {
  :branch(branch) = node.body else return true
  branch.own_value is not none
}

pub spec fn is_unfinished<Value: Owned, Error: Owned>(
  node: Node<Value, Error>,
  path: [Text],
) -> Bool {
  node_at(node, path) is some(found) and found.body is :source(none)
}

// Whether a list has each unfinished source at or below `top`, once, and nothing else.
pub spec fn lists_below<Value: Owned, Error: Owned>(
  node: Node<Value, Error>,
  top: [Text],
  paths: [NodePath],
) -> Bool {
  has_no_repeats(paths) and every path: AnyPath {
    paths.has(path.names) == (top.is_prefix_of(path.names) and is_unfinished(node, path.names))
  }
}

pub spec fn outcome_at<Value: Owned, Error: Owned>(
  node: Node<Value, Error>,
  path: [Text],
) -> Outcome<Value, Error>? {
  claim result is none or not is_unfinished(node, path)

  match node.body {
    :source(outcome) => if path.size == 0 { outcome } else { none }
    :branch(branch) if path.size == 0 => :success((try branch.own_value).value)
    :branch(branch) =>
      outcome_at(branch.children[try branch.positions.get(try path.first())], path[1..])
  }
}

pub spec fn layout_of<Value: Owned, Error: Owned>(node: Node<Value, Error>) -> Layout {
  if node.body is :branch(branch) and branch.own_value is none {
    children = branch.children.map(child => layout_of(child))
    return Layout { name: node.name, is_required: node.is_required, rule: branch.rule, children }
  }

  Layout { name: node.name, is_required: node.is_required, rule: none, children: [] }
}

// The follow-ups that the source at a path was reported with, or none if it wasn't given a list.
pub spec fn follow_ups_at<Value: Owned, Error: Owned>(
  node: Node<Value, Error>,
  path: [Text],
) -> [Layout]? {
  :branch(branch) = node.body else return none
  if path.size > 0 {
    return follow_ups_at(branch.children[try branch.positions.get(path[0])], path[1..])
  }

  if branch.own_value is none { none } else { branch.children.map(child => layout_of(child)) }
}

// Whether the source at a path has been reported with this outcome and these follow-ups.
pub spec fn has_ended<Value: Owned, Error: Owned>(
  node: Node<Value, Error>,
  path: [Text],
  outcome: Outcome<Value, Error>,
  follow_ups: [Plan]?,
) -> Bool {
  identical(outcome_at(node, path), some(outcome))
    and if follow_ups is some(plans) {
      follow_ups_at(node, path)
        == plans.map(plan => planned_layout(plan, needs_child(:group, plan)))
    } else {
      follow_ups_at(node, path) is none
    }
}

// Whether two nodes have the same report at a path, or neither has one.
pub spec fn ends_alike<Value: Owned, Error: Owned>(
  a: Node<Value, Error>,
  b: Node<Value, Error>,
  path: [Text],
) -> Bool {
  identical(outcome_at(a, path), outcome_at(b, path))
    and follow_ups_at(a, path) == follow_ups_at(b, path)
}

// Whether a node is this plan, with nothing reported yet.
pub spec fn is_fresh<Value: Owned, Error: Owned>(node: Node<Value, Error>, plan: Plan) -> Bool {
  if node.name != plan.name { return false }
  :branch(rule, plans) = plan.shape else return node.body is :source(none)
  :branch(branch) = node.body else return false
  branch.rule == rule and branch.own_value is none and are_fresh(branch.children, rule, plans)
}

pub spec fn are_fresh<Value: Owned, Error: Owned>(
  nodes: [Node<Value, Error>],
  rule: Rule,
  plans: [Plan],
) -> Bool {
  nodes.size == plans.size and every at, node in nodes {
    is_fresh(node, plans[at]) and node.is_required == needs_child(rule, plans[at])
  }
}

// Whether `later` has the same plan as `node`, and all of its outcomes and follow-ups, perhaps with
// more.
pub spec fn can_become<Value: Owned, Error: Owned>(
  node: Node<Value, Error>,
  later: Node<Value, Error>,
) -> Bool {
  later.name == node.name and later.is_required == node.is_required and match node.body {
    :source(none) => is_source(later)
    :source(outcome) => later.body is :source(kept) and identical(kept, outcome)
    :branch(branch) => later.body is :branch(grown)
      and grown.rule == branch.rule
      and identical(grown.own_value, branch.own_value)
      and identical(grown.positions, branch.positions)
      and grown.children.size == branch.children.size
      and every at in 0..branch.children.size {
        can_become(branch.children[at], grown.children[at])
      }
  }
}

// What a report does if it's accepted. Its source has ended as it says, and no other has changed.
pub spec fn is_recorded<Value: Owned, Error: Owned>(
  before: Node<Value, Error>,
  after: Node<Value, Error>,
  path: [Text],
  outcome: Outcome<Value, Error>,
  follow_ups: [Plan]?,
) -> Bool {
  is_unfinished(before, path)
    and outcome_at(before, path) is none
    and can_become(before, after)
    and has_ended(after, path, outcome, follow_ups)
    and every other: AnyPath {
      other.names == path or ends_alike(before, after, other.names)
    }
}

// Whether each source that `is_ended` picks has failed with this error, and every other is as it
// was. A deadline and giving up both do this, and differ only in what they pick.
pub spec fn fails_just<Value: Owned, Error: Owned>(
  before: Node<Value, Error>,
  after: Node<Value, Error>,
  error: Error,
  is_ended: pure fn([Text]) -> Bool,
) -> Bool {
  can_become(before, after) and every path: AnyPath {
    if is_ended(path.names) {
      has_ended(after, path.names, :failure(error), none)
    } else {
      ends_alike(before, after, path.names)
    }
  }
}

// Whether `planned` has the same plan and outcomes as `node`, except that each source with
// follow-ups is a plain group there. That has the follow-ups, and then a required source with the
// same value.
pub spec fn is_planned_ahead<Value: Owned, Error: Owned>(
  node: Node<Value, Error>,
  planned: Node<Value, Error>,
) -> Bool {
  if planned.name != node.name or planned.is_required != node.is_required { return false }
  :branch(branch) = node.body else return identical(planned.body, node.body)
  :branch(twin) = planned.body else return false
  size = branch.children.size
  has_the_rest = if branch.own_value is some(own) {
    twin.children.size == size + 1
      and twin.children[size].is_required
      and twin.children[size].body is :source(some(:success(value)))
      and identical(value, own.value)
  } else {
    twin.children.size == size
  }

  has_the_rest
    and twin.rule == branch.rule
    and twin.own_value is none
    and every at, child in branch.children { is_planned_ahead(child, twin.children[at]) }
}
