// The terms that the claims are written in. They read only the plan and its outcomes, and none of
// the counts that the code keeps. Nothing here is compiled.
import ./failure { Absorber, Failure }
import ./node { Branch, Node, Outcome }
import ./path { NodePath }
import ./plan { Plan, Rule }
import ./tree { Tree }
import ./work { Demand }

pub spec fn is_enough(rule: Rule, survivors: Int) -> Bool {
  match rule {
    :group => true
    :quorum(minimum) => survivors >= minimum
    :fallback => survivors >= 1
  }
}

// Whether a node has what it needs if its unfinished sources all succeed, or else all fail.
pub spec fn survives<Value: Owned, Error: Owned>(
  node: Node<Value, Error>,
  rest_succeed: Bool,
) -> Bool {
  match node.body {
    :source(none) => rest_succeed
    :source(some(outcome)) => outcome is :success(_)
    :branch(branch) => is_enough(
      branch.rule,
      branch.children.count(child => survives(child, rest_succeed)),
    ) and every child in branch.children { not child.is_required or survives(child, rest_succeed) }
  }
}

// The tree that keeps every child that survives, apart from a fallback's later alternatives.
pub spec fn largest_tree<Value: Owned, Error: Owned>(node: Node<Value, Error>) -> Tree<Value>? {
  claim (result is not none) == survives(node, false)
  claim if result is some(tree) { tree.name == node.name }

  if not survives(node, false) { return none }
  match node.body {
    :source(some(:success(value))) => Tree { name: node.name, content: :value(value) }
    :source(_) => none
    :branch(branch) if branch.rule is :fallback => {
      first = try branch.children.find_where(child => survives(child, false))
      Tree { name: node.name, content: :choice(try largest_tree(branch.children[first])) }
    }
    :branch(branch) if branch.own_value is some(own) => Tree {
      name: node.name,
      content: :with_follow_ups(own.value, largest_trees(branch.children, branch.children.size)),
    }
    :branch(branch) => Tree {
      name: node.name,
      content: :parts(largest_trees(branch.children, branch.children.size)),
    }
  }
}

// The trees of those that survive among the first `count` nodes.
pub spec fn largest_trees<Value: Owned, Error: Owned>(
  nodes: [Node<Value, Error>],
  count: Int,
) -> [Tree<Value>] {
  claim result.size <= max(count, 0)

  if not 0 < count <= nodes.size { return [] }
  earlier = largest_trees(nodes, count - 1)
  if largest_tree(nodes[count - 1]) is some(tree) { earlier + [tree] } else { earlier }
}

// Whether a tree, at every level, has each required child and enough children for its rule.
pub spec fn lacks_nothing<Value: Owned, Error: Owned>(
  node: Node<Value, Error>,
  tree: Tree<Value>,
) -> Bool {
  :branch(branch) = node.body else return tree.content is :value(_)
  parts = parts_of(tree)
  is_enough(branch.rule, parts.size) and every child in branch.children {
    (not child.is_required or any part in parts { part.name == child.name })
      and every part in parts { part.name != child.name or lacks_nothing(child, part) }
  }
}

// Whether each alternative that's kept in a tree, at any level, has a value somewhere inside it,
// unless it has no source or is the last in its fallback.
pub spec fn keeps_no_empty_alternative<Value: Owned>(plan: Plan, tree: Tree<Value>) -> Bool {
  :branch(rule, children) = plan.shape else return true
  every at, child in children {
    every part in parts_of(tree) {
      if part.name == child.name {
        keeps_no_empty_alternative(child, part)
          and (has_value(part)
            or not has_source(child)
            or rule is not :fallback
            or at == children.size - 1)
      }
    }
  }
}

pub spec fn has_source(plan: Plan) -> Bool {
  :branch(_, children) = plan.shape else return true
  any child in children { has_source(child) }
}

pub spec fn has_value<Value: Owned>(tree: Tree<Value>) -> Bool {
  match tree.content {
    :value(_) | :with_follow_ups(_, _) => true
    :parts(parts) => any part in parts { has_value(part) }
    :choice(chosen) => has_value(chosen)
  }
}

pub spec fn parts_of<Value: Owned>(tree: Tree<Value>) -> [Tree<Value>] {
  match tree.content {
    :value(_) => []
    :parts(parts) | :with_follow_ups(_, parts) => parts
    :choice(chosen) => [chosen]
  }
}

// The part of a tree that a path's names lead to.
pub spec fn subtree_at<Value: Owned>(tree: Tree<Value>, path: [Text]) -> Tree<Value>? {
  if path.size == 0 { return tree }
  parts = parts_of(tree)
  subtree_at(parts[try parts.find_where(part => part.name == path[0])], path[1..])
}

pub spec fn chosen_subtree<Value: Owned>(tree: Tree<Value>) -> Tree<Value> {
  if tree.content is :choice(chosen) { chosen_subtree(chosen) } else { tree }
}

// The node at a path, if it and all the nodes above it survive, and no fallback passes it over.
pub spec fn kept_at<Value: Owned, Error: Owned>(
  node: Node<Value, Error>,
  path: [Text],
) -> Node<Value, Error>? {
  claim if result is some(kept) {
    survives(kept, false) and identical(result, node_at(node, path))
  }

  if not survives(node, false) { return none }
  if path.size == 0 { return node }
  :branch(branch) = node.body else return none
  at = try branch.positions.get(path[0])
  if branch.rule is :fallback
      and branch.children.find_where(child => survives(child, false)) != at {
    return none
  }

  kept_at(branch.children[at], path[1..])
}

// The node that stands in for this one, once every fallback has taken its first survivor.
pub spec fn chosen_node<Value: Owned, Error: Owned>(
  node: Node<Value, Error>,
) -> Node<Value, Error> {
  :branch(branch) = node.body else return node
  if branch.rule is not :fallback { return node }
  first = branch.children.find_where(child => survives(child, false)) else return node
  chosen_node(branch.children[first])
}

// A path of any length. `every path: [Text]` would leave out those too long for code to hold.
pub spec data AnyPath { names: List<Text> }

pub spec fn node_at<Value: Owned, Error: Owned>(
  node: Node<Value, Error>,
  path: [Text],
) -> Node<Value, Error>? {
  if path.size == 0 { return node }
  :branch(branch) = node.body else return none
  node_at(branch.children[try branch.positions.get(path[0])], path[1..])
}

pub spec fn is_unfinished<Value: Owned, Error: Owned>(
  node: Node<Value, Error>,
  path: [Text],
) -> Bool {
  node_at(node, path) is some(found) and found.body is :source(none)
}

pub spec fn outcome_at<Value: Owned, Error: Owned>(
  node: Node<Value, Error>,
  path: [Text],
) -> Outcome<Value, Error>? {
  claim result is none or not is_unfinished(node, path)

  match node.body {
    :source(outcome) => if path.size == 0 { outcome } else { none }
    :branch(branch) if path.size == 0 => :success((try branch.own_value).value)
    :branch(branch) =>
      outcome_at(branch.children[try branch.positions.get(try path.first())], path[1..])
  }
}

// Whether a node was planned as a source, whatever has been reported of it.
pub spec fn is_source<Value: Owned, Error: Owned>(node: Node<Value, Error>) -> Bool {
  :branch(branch) = node.body else return true
  branch.own_value is not none
}

// All that a run keeps of a plan. A source has no rule, and its follow-ups aren't part of it.
pub spec data Layout { name: Text, is_required: Bool, rule: Rule?, children: List<Layout> }

pub spec fn layout_of<Value: Owned, Error: Owned>(node: Node<Value, Error>) -> Layout {
  if node.body is :branch(branch) and branch.own_value is none {
    children = branch.children.map(child => layout_of(child))
    return Layout { name: node.name, is_required: node.is_required, rule: branch.rule, children }
  }

  Layout { name: node.name, is_required: node.is_required, rule: none, children: [] }
}

pub spec fn planned_layout(plan: Plan, is_required: Bool) -> Layout {
  :branch(rule, plans) = plan.shape
    else return Layout { name: plan.name, is_required, rule: none, children: [] }

  children = plans.map(child => planned_layout(child, needs_child(rule, child)))
  Layout { name: plan.name, is_required, rule, children }
}

// The follow-ups that the source at a path was reported with, or none if it wasn't given a list.
pub spec fn follow_ups_at<Value: Owned, Error: Owned>(
  node: Node<Value, Error>,
  path: [Text],
) -> [Layout]? {
  :branch(branch) = node.body else return none
  if path.size > 0 {
    return follow_ups_at(branch.children[try branch.positions.get(path[0])], path[1..])
  }

  if branch.own_value is none { none } else { branch.children.map(child => layout_of(child)) }
}

// Whether the source at a path has been reported with this outcome and these follow-ups.
pub spec fn has_ended<Value: Owned, Error: Owned>(
  node: Node<Value, Error>,
  path: [Text],
  outcome: Outcome<Value, Error>,
  follow_ups: [Plan]?,
) -> Bool {
  identical(outcome_at(node, path), some(outcome))
    and if follow_ups is some(plans) {
      follow_ups_at(node, path)
        == plans.map(plan => planned_layout(plan, needs_child(:group, plan)))
    } else {
      follow_ups_at(node, path) is none
    }
}

// Whether two nodes have the same report at a path, or neither has one.
pub spec fn ends_alike<Value: Owned, Error: Owned>(
  a: Node<Value, Error>,
  b: Node<Value, Error>,
  path: [Text],
) -> Bool {
  identical(outcome_at(a, path), outcome_at(b, path))
    and follow_ups_at(a, path) == follow_ups_at(b, path)
}

// Whether `later` has the same plan as `node`, and all of its outcomes and follow-ups, perhaps with
// more.
pub spec fn can_become<Value: Owned, Error: Owned>(
  node: Node<Value, Error>,
  later: Node<Value, Error>,
) -> Bool {
  later.name == node.name and later.is_required == node.is_required and match node.body {
    :source(none) => is_source(later)
    :source(outcome) => later.body is :source(kept) and identical(kept, outcome)
    :branch(branch) => later.body is :branch(grown)
      and grown.rule == branch.rule
      and identical(grown.own_value, branch.own_value)
      and identical(grown.positions, branch.positions)
      and grown.children.size == branch.children.size
      and every at in 0..branch.children.size {
        can_become(branch.children[at], grown.children[at])
      }
  }
}

// What a report does if it's accepted. Its source has ended as it says, and no other has changed.
pub spec fn is_recorded<Value: Owned, Error: Owned>(
  before: Node<Value, Error>,
  after: Node<Value, Error>,
  path: [Text],
  outcome: Outcome<Value, Error>,
  follow_ups: [Plan]?,
) -> Bool {
  is_unfinished(before, path)
    and outcome_at(before, path) is none
    and can_become(before, after)
    and has_ended(after, path, outcome, follow_ups)
    and every other: AnyPath {
      other.names == path or ends_alike(before, after, other.names)
    }
}

// Whether a child is sure to be left out, because its parent can't survive or is a fallback with an
// earlier alternative that can't fail.
pub spec fn drops_child<Value: Owned, Error: Owned>(node: Node<Value, Error>, at: Int) -> Bool {
  :branch(branch) = node.body else return false
  not survives(node, true)
    or (branch.rule is :fallback
      and branch.children.find_where(child => survives(child, false)) is some(first)
      and first < at)
}

// Whether a path leads through a child that's sure to be left out.
pub spec fn is_dropped<Value: Owned, Error: Owned>(node: Node<Value, Error>, path: [Text]) -> Bool {
  :branch(branch) = node.body else return false
  if path.size == 0 { return false }
  at = branch.positions.get(path[0]) else return false
  drops_child(node, at) or is_dropped(branch.children[at], path[1..])
}

// Whether a child is an alternative that comes after one that could still survive.
pub spec fn holds_back_child<Value: Owned, Error: Owned>(
  node: Node<Value, Error>,
  at: Int,
) -> Bool {
  node.body is :branch(branch)
    and branch.rule is :fallback
    and branch.children.find_where(child => survives(child, true)) is some(first)
    and first < at
}

// How much the source at a path is wanted, or none unless there's an unfinished source there.
pub spec fn demand_at<Value: Owned, Error: Owned>(
  node: Node<Value, Error>,
  path: [Text],
) -> Demand? {
  claim (result is not none) == is_unfinished(node, path)
  claim (result == :pointless) == (is_unfinished(node, path) and is_dropped(node, path))

  :branch(branch) = node.body else {
    return if path.size == 0 and node.body is :source(none) { :needed } else { none }
  }

  at = try branch.positions.get(try path.first())
  inner = try demand_at(branch.children[at], path[1..])
  if drops_child(node, at) { return :pointless }
  if inner is :needed and holds_back_child(node, at) { :standby } else { inner }
}

pub spec fn has_no_repeats(paths: [NodePath]) -> Bool {
  every j in 0..paths.size {
    every i in 0..j { paths[i] != paths[j] }
  }
}

// Whether a list has each source that's in this demand, once, and nothing else.
pub spec fn lists_demand<Value: Owned, Error: Owned>(
  node: Node<Value, Error>,
  demand: Demand,
  paths: [NodePath],
) -> Bool {
  has_no_repeats(paths) and every path: AnyPath {
    paths.has(path.names) == (demand_at(node, path.names) == demand)
  }
}

// Whether a list has each unfinished source at or below `top`, once, and nothing else.
pub spec fn lists_below<Value: Owned, Error: Owned>(
  node: Node<Value, Error>,
  top: [Text],
  paths: [NodePath],
) -> Bool {
  has_no_repeats(paths) and every path: AnyPath {
    paths.has(path.names) == (top.is_prefix_of(path.names) and is_unfinished(node, path.names))
  }
}

// What a report does to a source's demand. Its own source has none left, and any other can only go
// from standby to needed, or from either to pointless.
pub spec fn demand_moves_on<Value: Owned, Error: Owned>(
  before: Node<Value, Error>,
  after: Node<Value, Error>,
  reported: [Text],
  path: [Text],
) -> Bool {
  earlier = demand_at(before, path) else return demand_at(after, path) is none
  now = demand_at(after, path) else return path == reported
  path != reported and (now == earlier or earlier is :standby or now is :pointless)
}

// What giving up does to a source's demand. None is left at or below `top`, and any other can only
// go from standby to needed, or from either to pointless.
pub spec fn demand_outside_moves_on<Value: Owned, Error: Owned>(
  before: Node<Value, Error>,
  after: Node<Value, Error>,
  top: [Text],
  path: [Text],
) -> Bool {
  if top.is_prefix_of(path) { return demand_at(after, path) is none }
  earlier = demand_at(before, path) else return demand_at(after, path) is none
  now = demand_at(after, path) else return false
  now == earlier or earlier is :standby or now is :pointless
}

pub spec fn comes_into<Value: Owned, Error: Owned>(
  before: Node<Value, Error>,
  after: Node<Value, Error>,
  demand: Demand,
  path: [Text],
) -> Bool {
  demand_at(after, path) == demand and demand_at(before, path) != demand
}

// Whether a list has each source that has come into this demand, once, and nothing else.
pub spec fn lists_changes<Value: Owned, Error: Owned>(
  before: Node<Value, Error>,
  after: Node<Value, Error>,
  demand: Demand,
  paths: [NodePath],
) -> Bool {
  has_no_repeats(paths) and every path: AnyPath {
    paths.has(path.names) == comes_into(before, after, demand, path.names)
  }
}

pub spec fn can_spare<Value: Owned, Error: Owned>(
  parent: Branch<Value, Error>,
  child: Node<Value, Error>,
) -> Bool {
  not child.is_required
    and is_enough(parent.rule, parent.children.count(other => survives(other, true)))
}

// Whether `place` is the node nearest to the end of `path` that can absorb a loss there.
pub spec fn stops_at<Value: Owned, Error: Owned>(
  node: Node<Value, Error>,
  path: [Text],
  place: [Text],
  absorber: Absorber,
) -> Bool {
  claim if result { (absorber is not :nothing) == has_absorber(node, path) }

  if path.size == 0 { return place.size == 0 and absorber is :nothing }
  :branch(branch) = node.body else return false
  at = branch.positions.get(path[0]) else return false
  child = branch.children[at]
  if has_absorber(child, path[1..]) {
    return place.size > 0
      and place[0] == child.name
      and stops_at(child, path[1..], place[1..], absorber)
  }

  if not can_spare(branch, child) { return place.size == 0 and absorber is :nothing }
  match branch.rule {
    :group => place == [child.name] and absorber is :optional
    :quorum(_) => place.size == 0 and absorber is :quorum
    :fallback => place.size == 0 and absorber is :fallback
  }
}

pub spec fn has_absorber<Value: Owned, Error: Owned>(
  node: Node<Value, Error>,
  path: [Text],
) -> Bool {
  :branch(branch) = node.body else return false
  if path.size == 0 { return false }
  at = branch.positions.get(path[0]) else return false
  can_spare(branch, branch.children[at]) or has_absorber(branch.children[at], path[1..])
}

// Whether a failure was reported with this error, and stops where it says.
pub spec fn is_accurate<Value: Owned, Error: Owned>(
  node: Node<Value, Error>,
  failure: Failure<Error>,
) -> Bool {
  outcome_at(node, failure.path) is some(:failure(error))
    and identical(error, failure.error)
    and stops_at(node, failure.path, failure.stop.path, failure.stop.absorbed_by)
}

pub spec fn lists_every_failure<Value: Owned, Error: Owned>(
  node: Node<Value, Error>,
  failures: [Failure<Error>],
) -> Bool {
  every path: AnyPath {
    outcome_at(node, path.names) is not some(:failure(_))
      or any failure in failures { failure.path == path.names }
  }
}

pub spec fn lists_each_once<Error: Owned>(failures: [Failure<Error>]) -> Bool {
  failures.all_distinct(failure => failure.path)
}

// Whether this is a source's error at a deadline: `late` if it still matters, or else the one that
// it reported.
pub spec fn is_error_at_deadline<Value: Owned, Error: Owned>(
  node: Node<Value, Error>,
  late: Error,
  path: [Text],
  error: Error,
) -> Bool {
  if still_matters(node, path) { return identical(error, late) }
  outcome_at(node, path) is some(:failure(reported)) and identical(error, reported)
}

// Whether a failure's kind says how things stand with its source in this node.
pub spec fn has_true_kind<Value: Owned, Error: Owned>(
  node: Node<Value, Error>,
  failure: Failure<Error>,
) -> Bool {
  (failure.kind is :reported) == (outcome_at(node, failure.path) is some(:failure(_)))
    and (failure.kind is :late) == (demand_at(node, failure.path) == :needed)
    and (failure.kind is :standby) == (demand_at(node, failure.path) == :standby)
}

// Whether a deadline would catch this source unfinished, while it still matters.
pub spec fn still_matters<Value: Owned, Error: Owned>(
  node: Node<Value, Error>,
  path: [Text],
) -> Bool {
  is_unfinished(node, path) and not is_dropped(node, path)
}

// Whether `cut` is `node` after each source that still matters has failed with `late`, and nothing
// else has ended.
pub spec fn is_cut_short<Value: Owned, Error: Owned>(
  node: Node<Value, Error>,
  late: Error,
  cut: Node<Value, Error>,
) -> Bool {
  can_become(node, cut) and every path: AnyPath {
    if still_matters(node, path.names) {
      outcome_at(cut, path.names) is some(:failure(error)) and identical(error, late)
    } else {
      identical(outcome_at(cut, path.names), outcome_at(node, path.names))
    }
  }
}

// Whether each source in a list has failed with this error, and every other is as it was.
pub spec fn fails_just<Value: Owned, Error: Owned>(
  before: Node<Value, Error>,
  after: Node<Value, Error>,
  paths: [NodePath],
  error: Error,
) -> Bool {
  can_become(before, after) and every path: AnyPath {
    if paths.has(path.names) {
      has_ended(after, path.names, :failure(error), none)
    } else {
      ends_alike(before, after, path.names)
    }
  }
}

// Whether a node is this plan, with nothing reported yet.
pub spec fn is_fresh<Value: Owned, Error: Owned>(node: Node<Value, Error>, plan: Plan) -> Bool {
  if node.name != plan.name { return false }
  :branch(rule, plans) = plan.shape else return node.body is :source(none)
  :branch(branch) = node.body else return false
  branch.rule == rule and branch.own_value is none and are_fresh(branch.children, rule, plans)
}

pub spec fn are_fresh<Value: Owned, Error: Owned>(
  nodes: [Node<Value, Error>],
  rule: Rule,
  plans: [Plan],
) -> Bool {
  nodes.size == plans.size and every at, node in nodes {
    is_fresh(node, plans[at]) and node.is_required == needs_child(rule, plans[at])
  }
}

pub spec fn needs_child(rule: Rule, child: Plan) -> Bool {
  match rule {
    :group => child.mark is not :optional
    :quorum(_) => child.mark is :required
    :fallback => false
  }
}

// Whether a plan would survive even if all of its sources failed.
pub spec fn always_survives(plan: Plan) -> Bool {
  :branch(rule, children) = plan.shape else return false
  is_enough(rule, children.count(child => always_survives(child)))
    and every child in children { not needs_child(rule, child) or always_survives(child) }
}

// Whether `planned` has the same plan and outcomes as `node`, except that each source with
// follow-ups is a plain group there. That has the follow-ups, and then a required source with the
// same value.
pub spec fn is_planned_ahead<Value: Owned, Error: Owned>(
  node: Node<Value, Error>,
  planned: Node<Value, Error>,
) -> Bool {
  if planned.name != node.name or planned.is_required != node.is_required { return false }
  :branch(branch) = node.body else return identical(planned.body, node.body)
  :branch(twin) = planned.body else return false
  size = branch.children.size
  has_the_rest = if branch.own_value is some(own) {
    twin.children.size == size + 1
      and twin.children[size].is_required
      and twin.children[size].body is :source(some(:success(value)))
      and identical(value, own.value)
  } else {
    twin.children.size == size
  }

  has_the_rest
    and twin.rule == branch.rule
    and twin.own_value is none
    and every at, child in branch.children { is_planned_ahead(child, twin.children[at]) }
}
