// A report changes only the nodes on the route to its source, and moves cutoffs only one way.
import ../meaning { can_become, is_recorded }
import ../node { Body, Node, Outcome }
import ../work { Waypoint, cutoffs }
import ./order { can_stay }

// Whether the unfinished source at a path has been given this body, and all else is as it was.
pub spec fn changes_only<Value: Owned, Error: Owned>(
  before: Node<Value, Error>,
  after: Node<Value, Error>,
  path: [Text],
  ended: Body<Value, Error>,
) -> Bool {
  if after.name != before.name or after.is_required != before.is_required { return false }
  :branch(was) = before.body
    else return path.size == 0 and before.body is :source(none) and identical(after.body, ended)

  after.body is :branch(now)
    and now.rule == was.rule
    and identical(now.positions, was.positions)
    and path.size > 0
    and was.positions.get(path[0]) is some(at)
    and now.children.size == was.children.size
    and identical(now.children, was.children.with_item_at(at, now.children[at]))
    and changes_only(was.children[at], now.children[at], path[1..], ended)
}

pub proof fn a_change_is_recorded<Value: Owned, Error: Owned>(
  before: Node<Value, Error>,
  after: Node<Value, Error>,
  path: [Text],
  outcome: Outcome<Value, Error>,
) {
  require changes_only(before, after, path, :source(outcome))
  claim is_recorded(before, after, path, outcome, true)

  if before.body is :branch(was)
      and after.body is :branch(now)
      and was.positions.get(path[0]) is some(at) {
    a_change_is_recorded(was.children[at], now.children[at], path[1..], outcome)
    can_stay(before)
  }
}

pub spec fn is_route_to<Value: Owned, Error: Owned>(
  node: Node<Value, Error>,
  path: [Text],
  route: [Waypoint],
) -> Bool {
  :branch(branch) = node.body else return true
  if path.size == 0 { return true }
  at = branch.positions.get(path[0]) else return true
  route.size > 0
    and route[0].at == at
    and route[0].before == cutoffs(branch)
    and is_route_to(branch.children[at], path[1..], route[1..])
}

// Whether a route was noted in `before`, and leads to the one source that has ended since.
pub spec fn is_route_between<Value: Owned, Error: Owned>(
  before: Node<Value, Error>,
  after: Node<Value, Error>,
  route: [Waypoint],
) -> Bool {
  can_become(before, after) and match before.body {
    :source(_) => after.body is :source(some(_))
    :branch(was) => after.body is :branch(now)
      and route.size > 0
      and route[0].before == cutoffs(was)
      and route[0].at < was.children.size
      and (every at in 0..was.children.size {
        at == route[0].at or identical(now.children[at], was.children[at])
      })
      and is_route_between(was.children[route[0].at], now.children[route[0].at], route[1..])
  }
}

pub proof fn a_report_follows_its_route<Value: Owned, Error: Owned>(
  before: Node<Value, Error>,
  after: Node<Value, Error>,
  path: [Text],
  ended: Body<Value, Error>,
  route: [Waypoint],
) {
  require can_become(before, after),
    ended is :source(some(_)),
    changes_only(before, after, path, ended),
    is_route_to(before, path, route)
  claim is_route_between(before, after, route)

  if before.body is :branch(was) and after.body is :branch(now) {
    spec at = route[0].at
    a_report_follows_its_route(was.children[at], now.children[at], path[1..], ended, route[1..])
  }
}

pub spec fn child_at<Value: Owned, Error: Owned>(
  node: Node<Value, Error>,
  at: Int,
) -> Node<Value, Error> {
  if node.body is :branch(branch) and 0 <= at < branch.children.size {
    branch.children[at]
  } else {
    node
  }
}
