// Giving up finishes one node, and to the rest of the tree that's like one source's report.
import ../meaning {
  AnyPath, can_become, demand_outside_moves_on, ends_alike, fails_just, has_ended, is_unfinished,
  node_at, survives,
}
import ../node { Node }
import ../work { Waypoint }
import ./demand { a_source_has_a_demand_until_it_ends, demand_never_goes_back }
import ./growth { a_path_goes_through }
import ./route { is_route_between, is_route_to }

// Whether the unfinished sources at or below `top` have failed, and nothing else has changed.
pub spec fn is_given_up<Value: Owned, Error: Owned>(
  before: Node<Value, Error>,
  after: Node<Value, Error>,
  top: [Text],
  error: Error,
) -> Bool {
  fails_just(before, after, error, path => top.is_prefix_of(path) and is_unfinished(before, path))
}

// The counts say whether there's anything to end at or below `top`.
pub proof fn the_counts_find_unfinished_sources<Value: Owned, Error: Owned>(
  node: Node<Value, Error>,
  top: [Text],
) {
  claim if node_at(node, top) is some(part) and part.has_unfinished_source() {
    is_unfinished(node, top + first_unfinished(part))
  } else {
    every path: AnyPath {
      not (top.is_prefix_of(path.names) and is_unfinished(node, path.names))
    }
  }

  if node_at(node, top) is some(part) and part.has_unfinished_source() {
    a_counted_source_is_unfinished(part)
    a_path_goes_through(node, top, first_unfinished(part))
  } else {
    prove every path: AnyPath {
      not (top.is_prefix_of(path.names) and is_unfinished(node, path.names))
    } by {
      if top.is_prefix_of(path.names) {
        spec rest = path.names[top.size..]
        an_unfinished_source_is_counted(node_at(node, top) else node, rest)
      }
    }
  }
}

// The path of a node's first unfinished source, going by the counts.
pub spec fn first_unfinished<Value: Owned, Error: Owned>(node: Node<Value, Error>) -> [Text] {
  :branch(branch) = node.body else return []
  at = branch.children.find_where(child => child.has_unfinished_source()) else return []
  [branch.children[at].name] + first_unfinished(branch.children[at])
}

proof fn a_counted_source_is_unfinished<Value: Owned, Error: Owned>(node: Node<Value, Error>) {
  require node.has_unfinished_source()
  claim is_unfinished(node, first_unfinished(node))

  if node.body is :branch(branch)
      and branch.children.find_where(child => child.has_unfinished_source()) is some(at) {
    a_counted_source_is_unfinished(branch.children[at])
  }
}

proof fn an_unfinished_source_is_counted<Value: Owned, Error: Owned>(
  node: Node<Value, Error>,
  path: [Text],
) {
  claim if is_unfinished(node, path) { node.has_unfinished_source() }

  if node.body is :branch(branch) and path.size > 0 and branch.positions.get(path[0]) is some(at) {
    an_unfinished_source_is_counted(branch.children[at], path[1..])
  }
}

pub proof fn giving_up_moves_demands_on<Value: Owned, Error: Owned>(
  before: Node<Value, Error>,
  after: Node<Value, Error>,
  top: [Text],
  error: Error,
) {
  require is_given_up(before, after, top, error)
  claim every path: AnyPath { demand_outside_moves_on(before, after, top, path.names) } by {
    demand_never_goes_back(before, after, path.names)
    a_source_has_a_demand_until_it_ends(before, after, path.names)
  }
}

// Giving up reaches the child that `top` leads to, or every child if it leads no further.
proof fn giving_up_reaches_a_child<Value: Owned, Error: Owned>(
  before: Node<Value, Error>,
  after: Node<Value, Error>,
  top: [Text],
  error: Error,
  at: Int,
) {
  require is_given_up(before, after, top, error)
  require before.body is :branch(was) and 0 <= at < was.children.size
  claim before.body is :branch(was)
    and after.body is :branch(now)
    and if top.size == 0 {
      is_given_up(was.children[at], now.children[at], [], error)
    } else if was.children[at].name == top[0] {
      is_given_up(was.children[at], now.children[at], top[1..], error)
    } else {
      identical(was.children[at], now.children[at])
    }

  if before.body is :branch(was) and after.body is :branch(now) {
    spec child = was.children[at]
    spec later = now.children[at]
    spec is_reached = top.size == 0 or child.name == top[0]
    spec rest = if top.size == 0 { top } else { top[1..] }
    prove every path: AnyPath {
      if is_reached and rest.is_prefix_of(path.names) and is_unfinished(child, path.names) {
        has_ended(later, path.names, :failure(error), none)
      } else {
        ends_alike(child, later, path.names)
      }
    } by {
      spec whole = [child.name] + path.names
      prove top.is_prefix_of(whole) == (is_reached and rest.is_prefix_of(path.names))
      prove if top.is_prefix_of(whole) and is_unfinished(before, whole) {
        has_ended(after, whole, :failure(error), none)
      } else {
        ends_alike(before, after, whole)
      }
    }

    if not is_reached {
      prove every path: AnyPath {
        is_unfinished(later, path.names) == is_unfinished(child, path.names)
      } by {
        a_source_has_a_demand_until_it_ends(child, later, path.names)
      }

      an_untouched_node_stays(child, later)
    }
  }
}

proof fn an_untouched_node_stays<Value: Owned, Error: Owned>(
  before: Node<Value, Error>,
  after: Node<Value, Error>,
) {
  require can_become(before, after)
  require every path: AnyPath {
    is_unfinished(after, path.names) == is_unfinished(before, path.names)
  }

  claim identical(before, after)

  if before.body is :branch(was) and after.body is :branch(now) {
    prove every at in 0..was.children.size { identical(was.children[at], now.children[at]) } by {
      prove every path: AnyPath {
        is_unfinished(now.children[at], path.names) == is_unfinished(was.children[at], path.names)
      } by {
        spec whole = [was.children[at].name] + path.names
        prove is_unfinished(after, whole) == is_unfinished(before, whole)
      }

      an_untouched_node_stays(was.children[at], now.children[at])
    }
  }
}

pub proof fn giving_up_follows_its_route<Value: Owned, Error: Owned>(
  before: Node<Value, Error>,
  after: Node<Value, Error>,
  top: [Text],
  error: Error,
  route: [Waypoint],
) {
  require is_given_up(before, after, top, error), node_at(before, top) is not none
  require is_route_to(before, top, route)
  claim is_route_between(before, after, route)

  if top.size == 0 {
    giving_up_moves_demands_on(before, after, top, error)
    prove every path: AnyPath { not is_unfinished(after, path.names) } by {
      prove demand_outside_moves_on(before, after, top, path.names)
    }

    prove not is_unfinished(before, []) or has_ended(after, [], :failure(error), none)
  } else if before.body is :branch(was) and after.body is :branch(now) {
    spec next = route[0].at
    prove every at in 0..was.children.size {
      at == next or identical(now.children[at], was.children[at])
    } by {
      giving_up_reaches_a_child(before, after, top, error, at)
    }

    giving_up_reaches_a_child(before, after, top, error, next)
    giving_up_follows_its_route(was.children[next], now.children[next], top[1..], error, route[1..])
  }
}

pub proof fn only_a_usable_node_survives<Value: Owned, Error: Owned>(
  before: Node<Value, Error>,
  after: Node<Value, Error>,
  top: [Text],
  error: Error,
) {
  require is_given_up(before, after, top, error), node_at(before, top) is not none
  claim node_at(before, top) is some(earlier)
    and node_at(after, top) is some(later)
    and survives(later, true) == survives(earlier, false)

  prove not is_unfinished(before, []) or has_ended(after, [], :failure(error), none)

  if before.body is :branch(was) and after.body is :branch(now) {
    if top.size == 0 {
      prove every at, child in was.children {
        now.children[at].is_required == child.is_required
          and survives(now.children[at], true) == survives(child, false)
      } by {
        giving_up_reaches_a_child(before, after, top, error, at)
        only_a_usable_node_survives(child, now.children[at], [], error)
      }

      prove now.children.count(child => survives(child, true))
        == was.children.count(child => survives(child, false))
    } else if was.positions.get(top[0]) is some(at) {
      giving_up_reaches_a_child(before, after, top, error, at)
      only_a_usable_node_survives(was.children[at], now.children[at], top[1..], error)
    }
  }
}
