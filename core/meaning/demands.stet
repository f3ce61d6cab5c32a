// How much each unfinished source is wanted, and how that may change.
part of meaning

// Whether a child is sure to be left out, because its parent can't survive or is a fallback with an
// earlier alternative that can't fail.
pub spec fn drops_child<Value: Owned, Error: Owned>(node: Node<Value, Error>, at: Int) -> Bool {
  :branch(branch) = node.body else return false
  not survives(node, true)
    or (branch.rule is :fallback
      and branch.children.find_where(child => survives(child, false)) is some(first)
      and first < at)
}

// Whether a path leads through a child that's sure to be left out.
pub spec fn is_dropped<Value: Owned, Error: Owned>(node: Node<Value, Error>, path: [Text]) -> Bool {
  :branch(branch) = node.body else return false
  if path.size == 0 { return false }
  at = branch.positions.get(path[0]) else return false
  drops_child(node, at) or is_dropped(branch.children[at], path[1..])
}

// Whether a deadline would catch this source unfinished, while it still matters.
pub spec fn still_matters<Value: Owned, Error: Owned>(
  node: Node<Value, Error>,
  path: [Text],
) -> Bool {
  is_unfinished(node, path) and not is_dropped(node, path)
}

// Whether a child is an alternative that comes after one that could still survive.
pub spec fn holds_back_child<Value: Owned, Error: Owned>(
  node: Node<Value, Error>,
  at: Int,
) -> Bool {
  node.body is :branch(branch)
    and branch.rule is :fallback
    and branch.children.find_where(child => survives(child, true)) is some(first)
    and first < at
}

// How much the source at a path is wanted, or none unless there's an unfinished source there.
pub spec fn demand_at<Value: Owned, Error: Owned>(
  node: Node<Value, Error>,
  path: [Text],
) -> Demand? {
  claim (result is not none) == is_unfinished(node, path)
  claim (result == :pointless) == (is_unfinished(node, path) and is_dropped(node, path))

  :branch(branch) = node.body else {
    return if path.size == 0 and node.body is :source(none) { :needed } else { none }
  }

  at = try branch.positions.get(try path.first())
  inner = try demand_at(branch.children[at], path[1..])
  if drops_child(node, at) { return :pointless }
  if inner is :needed and holds_back_child(node, at) { :standby } else { inner }
}

// Whether a list has each source that's in this demand, once, and nothing else.
pub spec fn lists_demand<Value: Owned, Error: Owned>(
  node: Node<Value, Error>,
  demand: Demand,
  paths: [NodePath],
) -> Bool {
  has_no_repeats(paths) and every path: AnyPath {
    paths.has(path.names) == (demand_at(node, path.names) == demand)
  }
}

// A demand either stays as it is, or goes from standby to needed, or from either to pointless.
pub spec fn can_move(earlier: Demand, later: Demand) -> Bool {
  later == earlier or earlier is :standby or later is :pointless
}

// What a report does to a source's demand. Its own source has none left, and any other's may move.
pub spec fn demand_moves_on<Value: Owned, Error: Owned>(
  before: Node<Value, Error>,
  after: Node<Value, Error>,
  reported: [Text],
  path: [Text],
) -> Bool {
  earlier = demand_at(before, path) else return demand_at(after, path) is none
  now = demand_at(after, path) else return path == reported
  path != reported and can_move(earlier, now)
}

// What giving up does to a source's demand. None is left at or below `top`, and any other's may
// move.
pub spec fn demand_outside_moves_on<Value: Owned, Error: Owned>(
  before: Node<Value, Error>,
  after: Node<Value, Error>,
  top: [Text],
  path: [Text],
) -> Bool {
  if top.is_prefix_of(path) { return demand_at(after, path) is none }
  earlier = demand_at(before, path) else return demand_at(after, path) is none
  now = demand_at(after, path) else return false
  can_move(earlier, now)
}

pub spec fn comes_into<Value: Owned, Error: Owned>(
  before: Node<Value, Error>,
  after: Node<Value, Error>,
  demand: Demand,
  path: [Text],
) -> Bool {
  demand_at(after, path) == demand and demand_at(before, path) != demand
}

// Whether a list has each source that has come into this demand, once, and nothing else.
pub spec fn lists_changes<Value: Owned, Error: Owned>(
  before: Node<Value, Error>,
  after: Node<Value, Error>,
  demand: Demand,
  paths: [NodePath],
) -> Bool {
  has_no_repeats(paths) and every path: AnyPath {
    paths.has(path.names) == comes_into(before, after, demand, path.names)
  }
}
