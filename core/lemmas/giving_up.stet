// Giving up finishes one node, and to the rest of the tree that's like one source's report.
import ../meaning {
  AnyPath, demand_outside_moves_on, ends_alike, fails_just, has_ended, is_unfinished, node_at,
  survives,
}
import ../node { Node }
import ../work { Waypoint }
import ./demand { demand_never_goes_back }
import ./futures { an_untouched_node_stays }
import ./route { is_route_between, is_route_to }
import ./unfinished { a_source_has_a_demand_until_it_ends }

// Whether the unfinished sources at or below `top` have failed, and nothing else has changed.
pub spec fn is_given_up<Value: Owned, Error: Owned>(
  before: Node<Value, Error>,
  after: Node<Value, Error>,
  top: [Text],
  error: Error,
) -> Bool {
  fails_just(before, after, error, path => top.is_prefix_of(path) and is_unfinished(before, path))
}

pub proof fn giving_up_moves_demands_on<Value: Owned, Error: Owned>(
  before: Node<Value, Error>,
  after: Node<Value, Error>,
  top: [Text],
  error: Error,
) {
  require is_given_up(before, after, top, error)
  claim every path: AnyPath { demand_outside_moves_on(before, after, top, path.names) } by {
    demand_never_goes_back(before, after, path.names)
    a_source_has_a_demand_until_it_ends(before, after, path.names)
  }
}

// Giving up reaches the child that `top` leads to, or every child if it leads no further.
proof fn giving_up_reaches_a_child<Value: Owned, Error: Owned>(
  before: Node<Value, Error>,
  after: Node<Value, Error>,
  top: [Text],
  error: Error,
  at: Int,
) {
  require is_given_up(before, after, top, error)
  require before.body is :branch(was) and 0 <= at < was.children.size
  claim before.body is :branch(was)
    and after.body is :branch(now)
    and if top.size == 0 {
      is_given_up(was.children[at], now.children[at], [], error)
    } else if was.children[at].name == top[0] {
      is_given_up(was.children[at], now.children[at], top[1..], error)
    } else {
      identical(was.children[at], now.children[at])
    }

  if before.body is :branch(was) and after.body is :branch(now) {
    spec child = was.children[at]
    spec later = now.children[at]
    spec is_reached = top.size == 0 or child.name == top[0]
    spec rest = if top.size == 0 { top } else { top[1..] }
    prove every path: AnyPath {
      if is_reached and rest.is_prefix_of(path.names) and is_unfinished(child, path.names) {
        has_ended(later, path.names, :failure(error), none)
      } else {
        ends_alike(child, later, path.names)
      }
    } by {
      spec whole = [child.name] + path.names
      prove top.is_prefix_of(whole) == (is_reached and rest.is_prefix_of(path.names))
      prove if top.is_prefix_of(whole) and is_unfinished(before, whole) {
        has_ended(after, whole, :failure(error), none)
      } else {
        ends_alike(before, after, whole)
      }
    }

    if not is_reached {
      prove every path: AnyPath {
        is_unfinished(later, path.names) == is_unfinished(child, path.names)
      } by {
        a_source_has_a_demand_until_it_ends(child, later, path.names)
      }

      an_untouched_node_stays(child, later)
    }
  }
}

pub proof fn giving_up_follows_its_route<Value: Owned, Error: Owned>(
  before: Node<Value, Error>,
  after: Node<Value, Error>,
  top: [Text],
  error: Error,
  route: [Waypoint],
) {
  require is_given_up(before, after, top, error), node_at(before, top) is not none
  require is_route_to(before, top, route)
  claim is_route_between(before, after, route)

  if top.size == 0 {
    giving_up_moves_demands_on(before, after, top, error)
    prove every path: AnyPath { not is_unfinished(after, path.names) }
  } else if before.body is :branch(was) and after.body is :branch(now) {
    spec next = route[0].at
    prove every at in 0..was.children.size {
      at == next or identical(now.children[at], was.children[at])
    } by {
      giving_up_reaches_a_child(before, after, top, error, at)
    }

    giving_up_reaches_a_child(before, after, top, error, next)
    giving_up_follows_its_route(was.children[next], now.children[next], top[1..], error, route[1..])
  }
}

pub proof fn only_a_usable_node_survives<Value: Owned, Error: Owned>(
  before: Node<Value, Error>,
  after: Node<Value, Error>,
  top: [Text],
  error: Error,
) {
  require is_given_up(before, after, top, error), node_at(before, top) is not none
  claim node_at(before, top) is some(earlier)
    and node_at(after, top) is some(later)
    and survives(later, true) == survives(earlier, false)

  prove not is_unfinished(before, []) or has_ended(after, [], :failure(error), none)

  if before.body is :branch(was) and after.body is :branch(now) {
    if top.size == 0 {
      prove every at, child in was.children {
        now.children[at].is_required == child.is_required
          and survives(now.children[at], true) == survives(child, false)
      } by {
        giving_up_reaches_a_child(before, after, top, error, at)
        only_a_usable_node_survives(child, now.children[at], [], error)
      }

      prove now.children.count(child => survives(child, true))
        == was.children.count(child => survives(child, false))
    } else if was.positions.get(top[0]) is some(at) {
      giving_up_reaches_a_child(before, after, top, error, at)
      only_a_usable_node_survives(was.children[at], now.children[at], top[1..], error)
    }
  }
}
