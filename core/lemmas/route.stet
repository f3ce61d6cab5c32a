// A report or a give-up changes only the nodes on its route, and the one that the route leads to.
import ../meaning {
  AnyPath, are_fresh, can_become, ends_alike, follow_ups_at, has_ended, is_recorded, is_unfinished,
  layout_of, needs_child, node_at, outcome_at, planned_layout, survives,
}
import ../node { Body, Node, Outcome, Target }
import ../plan { Plan }
import ../work { Waypoint, cutoffs }
import ./layout { a_fresh_node_has_its_layout, a_fresh_node_has_no_reports, layouts_last }
import ./order { can_stay }
import ./pointless { same_survivors }

// Whether this is the body of a source that has just been reported with this outcome and these
// follow-ups.
pub spec fn is_ending<Value: Owned, Error: Owned>(
  body: Body<Value, Error>,
  outcome: Outcome<Value, Error>,
  follow_ups: [Plan]?,
) -> Bool {
  match body {
    :source(reported) => identical(reported, some(outcome)) and follow_ups is none
    :branch(branch) => branch.own_value is some(own)
      and outcome is :success(value)
      and identical(own.value, value)
      and follow_ups is some(plans)
      and are_fresh(branch.children, :group, plans)
  }
}

// Whether the unfinished source at a path has been given this body, and all else is as it was.
pub spec fn changes_only<Value: Owned, Error: Owned>(
  before: Node<Value, Error>,
  after: Node<Value, Error>,
  path: [Text],
  new_body: Body<Value, Error>,
) -> Bool {
  if after.name != before.name or after.is_required != before.is_required { return false }
  :branch(was) = before.body
    else return path.size == 0 and before.body is :source(none) and identical(after.body, new_body)

  after.body is :branch(now)
    and now.rule == was.rule
    and identical(now.own_value, was.own_value)
    and identical(now.positions, was.positions)
    and path.size > 0
    and was.positions.get(path[0]) is some(at)
    and now.children.size == was.children.size
    and identical(now.children, was.children.with_item_at(at, now.children[at]))
    and changes_only(was.children[at], now.children[at], path[1..], new_body)
}

pub proof fn a_change_is_recorded<Value: Owned, Error: Owned>(
  before: Node<Value, Error>,
  after: Node<Value, Error>,
  path: [Text],
  new_body: Body<Value, Error>,
  outcome: Outcome<Value, Error>,
  follow_ups: [Plan]?,
) {
  require changes_only(before, after, path, new_body), is_ending(new_body, outcome, follow_ups)
  claim is_recorded(before, after, path, outcome, follow_ups)

  if before.body is :branch(was)
      and after.body is :branch(now)
      and was.positions.get(path[0]) is some(at) {
    a_change_is_recorded(
      was.children[at],
      now.children[at],
      path[1..],
      new_body,
      outcome,
      follow_ups,
    )
    can_stay(before)
    prove can_become(before, after)
    prove every other: AnyPath {
      other.names == path or ends_alike(before, after, other.names)
    } by {
      if other.names.size == 0 {
        layouts_last(before, after)
      } else if other.names[0] == path[0] {
        spec rest = other.names[1..]
        prove rest == path[1..] or ends_alike(was.children[at], now.children[at], rest)
      }
    }
  } else {
    follow_ups_start_fresh(after, outcome, follow_ups)
  }
}

proof fn follow_ups_start_fresh<Value: Owned, Error: Owned>(
  node: Node<Value, Error>,
  outcome: Outcome<Value, Error>,
  follow_ups: [Plan]?,
) {
  require is_ending(node.body, outcome, follow_ups)
  claim has_ended(node, [], outcome, follow_ups)
  claim follow_ups is none or survives(node, true)
  claim every path: AnyPath {
    path.names.size == 0
      or (outcome_at(node, path.names) is none and follow_ups_at(node, path.names) is none)
  }

  if node.body is :branch(branch) and follow_ups is some(plans) {
    prove every at, child in branch.children {
      layout_of(child) == planned_layout(plans[at], needs_child(:group, plans[at]))
        and survives(child, true)
    } by {
      a_fresh_node_has_its_layout(child, plans[at])
    }

    prove every path: AnyPath {
      path.names.size == 0
        or (outcome_at(node, path.names) is none and follow_ups_at(node, path.names) is none)
    } by {
      if path.names.size > 0 and branch.positions.get(path.names[0]) is some(at) {
        a_fresh_node_has_no_reports(branch.children[at], plans[at], path.names[1..])
      }
    }
  }
}

// Whether a path leads to something that a call can end.
pub spec fn can_end<Value: Owned, Error: Owned>(
  node: Node<Value, Error>,
  path: [Text],
  target: Target,
) -> Bool {
  match target {
    :source => is_unfinished(node, path)
    :whole_node => node_at(node, path) is some(found) and found.has_unfinished_source()
  }
}

pub spec fn is_route_to<Value: Owned, Error: Owned>(
  node: Node<Value, Error>,
  path: [Text],
  route: [Waypoint],
) -> Bool {
  :branch(branch) = node.body else return route.size == 0
  if path.size == 0 { return route.size == 0 }
  at = branch.positions.get(path[0]) else return true
  route.size > 0
    and route[0].at == at
    and route[0].before == cutoffs(branch)
    and is_route_to(branch.children[at], path[1..], route[1..])
}

pub spec fn is_finished<Value: Owned, Error: Owned>(node: Node<Value, Error>) -> Bool {
  every path: AnyPath { not is_unfinished(node, path.names) }
}

// Whether a route was noted in `before`, and leads to all that has changed since: one source that
// has ended, or a node whose sources all have.
pub spec fn is_route_between<Value: Owned, Error: Owned>(
  before: Node<Value, Error>,
  after: Node<Value, Error>,
  route: [Waypoint],
) -> Bool {
  can_become(before, after) and match before.body {
    :source(_) => route.size == 0
      and (after.body is :source(some(_)) or (after.body is :branch(_) and survives(after, true)))
    :branch(_) if route.size == 0 => is_finished(after)
    :branch(was) => after.body is :branch(now)
      and route[0].before == cutoffs(was)
      and route[0].at < was.children.size
      and (every at in 0..was.children.size {
        at == route[0].at or identical(now.children[at], was.children[at])
      })
      and is_route_between(was.children[route[0].at], now.children[route[0].at], route[1..])
  }
}

pub proof fn a_report_follows_its_route<Value: Owned, Error: Owned>(
  before: Node<Value, Error>,
  after: Node<Value, Error>,
  path: [Text],
  new_body: Body<Value, Error>,
  outcome: Outcome<Value, Error>,
  follow_ups: [Plan]?,
  route: [Waypoint],
) {
  require changes_only(before, after, path, new_body), is_ending(new_body, outcome, follow_ups)
  require is_route_to(before, path, route)
  claim is_route_between(before, after, route)
  claim outcome is :failure(_) or (node_at(after, path) is some(found) and survives(found, true))

  a_change_is_recorded(before, after, path, new_body, outcome, follow_ups)
  if before.body is :branch(was) and after.body is :branch(now) {
    spec at = route[0].at
    a_report_follows_its_route(
      was.children[at],
      now.children[at],
      path[1..],
      new_body,
      outcome,
      follow_ups,
      route[1..],
    )
  } else {
    follow_ups_start_fresh(after, outcome, follow_ups)
  }
}

// A report that adds a source can't lose a node.
pub proof fn growth_loses_nothing<Value: Owned, Error: Owned>(
  before: Node<Value, Error>,
  after: Node<Value, Error>,
  route: [Waypoint],
  path: [Text],
) {
  require is_route_between(before, after, route)
  claim if is_unfinished(after, path) and not is_unfinished(before, path) {
    survives(after, true) == survives(before, true)
  }

  if before.body is :branch(was)
      and after.body is :branch(now)
      and path.size > 0
      and route.size > 0
      and was.positions.get(path[0]) == route[0].at {
    spec at = route[0].at
    growth_loses_nothing(was.children[at], now.children[at], route[1..], path[1..])
    if is_unfinished(after, path) and not is_unfinished(before, path) {
      same_survivors(was.children, now.children, true)
    }
  }
}

pub spec fn child_at<Value: Owned, Error: Owned>(
  node: Node<Value, Error>,
  at: Int,
) -> Node<Value, Error> {
  if node.body is :branch(branch) and 0 <= at < branch.children.size {
    branch.children[at]
  } else {
    node
  }
}
