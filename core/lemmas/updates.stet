// Comparing the cutoffs along the route to a change finds each source whose demand changed, once.
import ../meaning { AnyPath, comes_into, demand_at, has_no_repeats, node_at, survives }
import ../node { Node }
import ../path { NodePath }
import ../work { Demand, Waypoint, cutoffs }
import ./demand { demand_never_goes_back }
import ./follow_ups { follow_ups_lose_nothing }
import ./futures { decisions_last, verdicts_on_a_child_last }
import ./paths { a_child_adds_its_own_paths, first_step, prefixed }
import ./route { is_route_between, is_route_to }
import ./survival { a_fallback_needs_one_survivor, same_survivors, status_is_exact }
import ./wanted_sources { cutoffs_are_exact, is_wanted, lists_wanted }

// Whether a source that was there before a change has come into this demand.
pub spec fn moves_into<Value: Owned, Error: Owned>(
  before: Node<Value, Error>,
  after: Node<Value, Error>,
  demand: Demand,
  path: [Text],
) -> Bool {
  demand_at(before, path) is not none and comes_into(before, after, demand, path)
}

pub spec fn lists_moves<Value: Owned, Error: Owned>(
  before: Node<Value, Error>,
  after: Node<Value, Error>,
  demand: Demand,
  paths: [NodePath],
) -> Bool {
  has_no_repeats(paths) and every path: AnyPath {
    paths.has(path.names) == moves_into(before, after, demand, path.names)
  }
}

// The children that a change has moved into a demand, and whether it can have moved anything.
pub spec data Sweep { from: Int, to: Int, is_idle: Bool }

pub spec fn sweep<Value: Owned, Error: Owned>(
  after: Node<Value, Error>,
  route: [Waypoint],
  demand: Demand,
) -> Sweep {
  :branch(branch) = after.body else return Sweep { from: 0, to: 0, is_idle: true }
  Waypoint { at, before } = route.first() else return Sweep { from: 0, to: 0, is_idle: true }
  now = cutoffs(branch)
  if demand is :needed {
    Sweep { from: before.standby_from, to: now.standby_from, is_idle: at >= now.standby_from }
  } else {
    Sweep {
      from: now.pointless_from,
      to: before.pointless_from,
      is_idle: at >= before.pointless_from,
    }
  }
}

pub proof fn cutoffs_move_one_way<Value: Owned, Error: Owned>(
  before: Node<Value, Error>,
  after: Node<Value, Error>,
  route: [Waypoint],
) {
  require is_route_between(before, after, route)

  spec needed = sweep(after, route, :needed)
  spec pointless = sweep(after, route, :pointless)

  claim if needed.is_idle {
    needed.to <= needed.from
  } else {
    route[0].at < needed.from <= needed.to
  }

  claim if pointless.is_idle {
    pointless.from == pointless.to
  } else {
    pointless.from <= pointless.to
  }

  // The changed child is swept only if its parent has just been lost.
  claim if not pointless.is_idle and pointless.from <= route[0].at {
    survives(before, true) and not survives(after, true)
  }

  decisions_last(before, after)
  status_is_exact(before)
  status_is_exact(after)
  if before.body is :branch(was) and after.body is :branch(now) and route.size > 0 {
    spec at = route[0].at
    decisions_last(was.children[at], now.children[at])
    prove was.contenders.first <= now.contenders.first
    prove was.contenders.first == at or was.contenders.first == now.contenders.first
    prove if was.status() is :lost { now.status() is :lost }
    prove if was.rule is :fallback and was.contenders.last < at {
      was.status() is :usable and now.status() is :usable
    } by {
      a_fallback_needs_one_survivor(before)
    }
  }
}

// Whether a path is one of the moves that start inside the changed child, or at a child before
// `end`.
spec fn is_move_before<Value: Owned, Error: Owned>(
  before: Node<Value, Error>,
  after: Node<Value, Error>,
  route: [Waypoint],
  demand: Demand,
  end: Int,
  path: [Text],
) -> Bool {
  moves_into(before, after, demand, path)
    and after.body is :branch(now)
    and first_step(after, path) is some(at)
    and (at < end or (route.first()?.at == at and demand_at(now.children[at], path[1..]) == demand))
}

pub spec fn lists_moves_before<Value: Owned, Error: Owned>(
  before: Node<Value, Error>,
  after: Node<Value, Error>,
  route: [Waypoint],
  demand: Demand,
  end: Int,
  paths: [NodePath],
) -> Bool {
  has_no_repeats(paths) and every path: AnyPath {
    paths.has(path.names) == is_move_before(before, after, route, demand, end, path.names)
  }
}

// A source is wanted as much as its own branch and each of its ancestors allow.
proof fn demand_through_a_child<Value: Owned, Error: Owned>(
  node: Node<Value, Error>,
  path: [Text],
) {
  claim if node.body is :branch(branch) {
    if first_step(node, path) is some(at)
        and demand_at(branch.children[at], path[1..]) is some(inner) {
      if at >= cutoffs(branch).pointless_from or inner is :pointless {
        demand_at(node, path) == :pointless
      } else if at >= cutoffs(branch).standby_from {
        demand_at(node, path) == :standby
      } else {
        demand_at(node, path) == inner
      }
    } else {
      demand_at(node, path) is none
    }
  }

  cutoffs_are_exact(node)
}

// Where a move comes from: inside the changed child, or from a child that was swept.
proof fn a_move_has_two_causes<Value: Owned, Error: Owned>(
  before: Node<Value, Error>,
  after: Node<Value, Error>,
  route: [Waypoint],
  demand: Demand,
  path: [Text],
) {
  require is_route_between(before, after, route), demand is not :standby

  spec swept = sweep(after, route, demand)

  claim moves_into(before, after, demand, path)
    == (not swept.is_idle
      and before.body is :branch(was)
      and after.body is :branch(now)
      and first_step(after, path) is some(at)
      and ((at == route[0].at and moves_into(was.children[at], now.children[at], demand, path[1..]))
        or (swept.from <= at < swept.to
          and is_wanted(now.children[at], path[1..], least_for(demand)))))

  cutoffs_move_one_way(before, after, route)
  follow_ups_lose_nothing(before, after, route, path)
  demand_through_a_child(before, path)
  demand_through_a_child(after, path)
  if before.body is :branch(was)
      and after.body is :branch(now)
      and route.size > 0
      and first_step(after, path) is some(at) {
    prove first_step(before, path) == at
    demand_never_goes_back(was.children[at], now.children[at], path[1..])
    prove at == route[0].at or identical(was.children[at], now.children[at])
  }
}

// How much a swept child has to want a source, for that source to come into this demand.
spec fn least_for(demand: Demand) -> Demand {
  if demand is :needed { :needed } else { :standby }
}

pub proof fn an_idle_sweep_moves_nothing<Value: Owned, Error: Owned>(
  before: Node<Value, Error>,
  after: Node<Value, Error>,
  route: [Waypoint],
  demand: Demand,
) {
  require is_route_between(before, after, route), demand is not :standby
  claim if sweep(after, route, demand).is_idle { lists_moves(before, after, demand, []) }

  prove every path: AnyPath {
    if sweep(after, route, demand).is_idle { not moves_into(before, after, demand, path.names) }
  } by {
    a_move_has_two_causes(before, after, route, demand, path.names)
  }
}

pub proof fn the_changed_child_is_listed<Value: Owned, Error: Owned>(
  before: Node<Value, Error>,
  after: Node<Value, Error>,
  route: [Waypoint],
  demand: Demand,
  inner: [NodePath],
) {
  require is_route_between(before, after, route),
    demand is not :standby,
    not sweep(after, route, demand).is_idle
  require before.body is :branch(was)
    and after.body is :branch(now)
    and lists_moves(was.children[route[0].at], now.children[route[0].at], demand, inner)
  claim after.body is :branch(now)
    and lists_moves_before(
      before,
      after,
      route,
      demand,
      sweep(after, route, demand).from,
      prefixed(now.children[route[0].at].name, inner),
    )

  if after.body is :branch(now) {
    spec name = now.children[route[0].at].name
    a_child_adds_its_own_paths([], name, inner)
    prove every path: AnyPath {
      is_move_before(before, after, route, demand, sweep(after, route, demand).from, path.names)
        == (path.names.first() == name and inner.has(path.names[1..]))
    } by {
      a_move_has_two_causes(before, after, route, demand, path.names)
      cutoffs_move_one_way(before, after, route)
    }
  }
}

pub proof fn a_swept_child_is_listed<Value: Owned, Error: Owned>(
  before: Node<Value, Error>,
  after: Node<Value, Error>,
  route: [Waypoint],
  demand: Demand,
  found: [NodePath],
  at: Int,
  inner: [NodePath],
) {
  require is_route_between(before, after, route),
    demand is not :standby,
    not sweep(after, route, demand).is_idle
  require sweep(after, route, demand).from <= at < sweep(after, route, demand).to
  require lists_moves_before(before, after, route, demand, at, found)
  require after.body is :branch(now) and lists_wanted(now.children[at], least_for(demand), inner)
  claim after.body is :branch(now)
    and lists_moves_before(
      before,
      after,
      route,
      demand,
      at + 1,
      found + prefixed(now.children[at].name, inner),
    )

  if after.body is :branch(now) {
    spec name = now.children[at].name
    cutoffs_move_one_way(before, after, route)
    prove every path in found { path.first() != name or not inner.has(path[1..]) } by {
      prove found.has(path)
    }

    a_child_adds_its_own_paths(found, name, inner)
    prove every path: AnyPath {
      is_move_before(before, after, route, demand, at + 1, path.names)
        == (is_move_before(before, after, route, demand, at, path.names)
          or (path.names.first() == name and inner.has(path.names[1..])))
    } by {
      a_move_has_two_causes(before, after, route, demand, path.names)
    }
  }
}

pub proof fn the_sweep_misses_nothing<Value: Owned, Error: Owned>(
  before: Node<Value, Error>,
  after: Node<Value, Error>,
  route: [Waypoint],
  demand: Demand,
  found: [NodePath],
) {
  require is_route_between(before, after, route),
    demand is not :standby,
    not sweep(after, route, demand).is_idle
  require lists_moves_before(before, after, route, demand, sweep(after, route, demand).to, found)
  claim lists_moves(before, after, demand, found)

  prove every path: AnyPath {
    is_move_before(before, after, route, demand, sweep(after, route, demand).to, path.names)
      == moves_into(before, after, demand, path.names)
  } by {
    a_move_has_two_causes(before, after, route, demand, path.names)
  }
}

// No source comes off standby unless the node that changed is lost.
pub proof fn only_a_loss_promotes<Value: Owned, Error: Owned>(
  before: Node<Value, Error>,
  after: Node<Value, Error>,
  top: [Text],
  route: [Waypoint],
) {
  require is_route_to(before, top, route), is_route_between(before, after, route)
  require node_at(before, top) is not none
  claim if node_at(after, top) is some(found) and survives(found, true) {
    every path: AnyPath { not moves_into(before, after, :needed, path.names) }
  }

  if node_at(after, top) is some(found) and survives(found, true) {
    prove every path: AnyPath { not moves_into(before, after, :needed, path.names) } by {
      a_survivor_holds_back_the_same(before, after, top, route, path.names)
    }
  }
}

proof fn a_survivor_holds_back_the_same<Value: Owned, Error: Owned>(
  before: Node<Value, Error>,
  after: Node<Value, Error>,
  top: [Text],
  route: [Waypoint],
  path: [Text],
) {
  require is_route_to(before, top, route), is_route_between(before, after, route)
  require node_at(before, top) is not none
  require node_at(after, top) is some(found) and survives(found, true)
  claim survives(after, true) == survives(before, true)
  claim not moves_into(before, after, :needed, path)

  decisions_last(before, after)
  if before.body is :branch(was) and after.body is :branch(now) and top.size > 0 {
    spec at = route[0].at
    spec rest = if path.size > 0 { path[1..] } else { path }
    a_survivor_holds_back_the_same(was.children[at], now.children[at], top[1..], route[1..], rest)
    same_survivors(was.children, now.children, true)
    prove was.children.find_where(child => survives(child, true))
      == now.children.find_where(child => survives(child, true))
    if path.size > 0 and was.positions.get(path[0]) is some(next) {
      verdicts_on_a_child_last(before, after, next)
    }
  }
}
