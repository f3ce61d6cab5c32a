// A report or a give-up changes only the nodes on its route, and the one that the route leads to.
import ../meaning { AnyPath, can_become, is_unfinished, node_at, survives }
import ../node { Body, Node, Outcome, Target }
import ../plan { Plan }
import ../work { Waypoint, cutoffs }
import ./follow_ups { follow_ups_start_fresh }
import ./recording { a_change_is_recorded, changes_only, is_ending }

// Whether a path leads to something that a call can end.
pub spec fn can_end<Value: Owned, Error: Owned>(
  node: Node<Value, Error>,
  path: [Text],
  target: Target,
) -> Bool {
  match target {
    :source => is_unfinished(node, path)
    :whole_node => node_at(node, path) is some(found) and found.has_unfinished_source()
  }
}

pub spec fn is_route_to<Value: Owned, Error: Owned>(
  node: Node<Value, Error>,
  path: [Text],
  route: [Waypoint],
) -> Bool {
  :branch(branch) = node.body else return route.size == 0
  if path.size == 0 { return route.size == 0 }
  at = branch.positions.get(path[0]) else return true
  route.size > 0
    and route[0].at == at
    and route[0].before == cutoffs(branch)
    and is_route_to(branch.children[at], path[1..], route[1..])
}

pub spec fn is_finished<Value: Owned, Error: Owned>(node: Node<Value, Error>) -> Bool {
  every path: AnyPath { not is_unfinished(node, path.names) }
}

// Whether a route was noted in `before`, and leads to all that has changed since: one source that
// has ended, or a node whose sources all have.
pub spec fn is_route_between<Value: Owned, Error: Owned>(
  before: Node<Value, Error>,
  after: Node<Value, Error>,
  route: [Waypoint],
) -> Bool {
  can_become(before, after) and match before.body {
    :source(_) => route.size == 0
      and (after.body is :source(some(_)) or (after.body is :branch(_) and survives(after, true)))
    :branch(_) if route.size == 0 => is_finished(after)
    :branch(was) => after.body is :branch(now)
      and route[0].before == cutoffs(was)
      and route[0].at < was.children.size
      and (every at in 0..was.children.size {
        at == route[0].at or identical(now.children[at], was.children[at])
      })
      and is_route_between(was.children[route[0].at], now.children[route[0].at], route[1..])
  }
}

pub proof fn a_report_follows_its_route<Value: Owned, Error: Owned>(
  before: Node<Value, Error>,
  after: Node<Value, Error>,
  path: [Text],
  new_body: Body<Value, Error>,
  outcome: Outcome<Value, Error>,
  follow_ups: [Plan]?,
  route: [Waypoint],
) {
  require changes_only(before, after, path, new_body), is_ending(new_body, outcome, follow_ups)
  require is_route_to(before, path, route)
  claim is_route_between(before, after, route)
  claim outcome is :failure(_) or (node_at(after, path) is some(found) and survives(found, true))

  a_change_is_recorded(before, after, path, new_body, outcome, follow_ups)
  if before.body is :branch(was) and after.body is :branch(now) {
    spec at = route[0].at
    a_report_follows_its_route(
      was.children[at],
      now.children[at],
      path[1..],
      new_body,
      outcome,
      follow_ups,
      route[1..],
    )
  } else {
    follow_ups_start_fresh(after, outcome, follow_ups)
  }
}
