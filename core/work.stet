// Decides which unfinished sources could still change the surviving tree.
import ./lemmas/paths { child_at, paths_of }
import ./lemmas/route { can_end, is_route_between, is_route_to }
import ./lemmas/settled { a_settled_node_wants_nothing }
import ./lemmas/updates {
  a_swept_child_is_listed, an_idle_sweep_moves_nothing, cutoffs_move_one_way, lists_moves,
  lists_moves_before, moves_into, the_changed_child_is_listed, the_sweep_misses_nothing,
}
import ./lemmas/wanted_sources {
  a_wanted_child_is_listed, an_unwanted_child_is_skipped, cutoffs_are_exact, lists_wanted,
  lists_wanted_before, the_sources_below_are_listed,
}
import ./meaning { demand_at, is_dropped, is_unfinished, lists_below }
import ./node { Branch, Node, Refusal, Target }
import ./path { NodePath, Trail, into_paths, under }

pub table Demand | urgency: Int {
  // Its outcome can't change the surviving tree, whatever else is reported.
  pointless      | 0
  // It matters only if a fallback loses the alternatives that come before it.
  standby        | 1
  needed         | 2
}

// A branch needs its children up to `standby_from`, and has no use for those from `pointless_from`.
pub data Cutoffs { standby_from: Int, pointless_from: Int }

internal fn cutoffs<Value: Owned, Error: Owned>(branch: Branch<Value, Error>) -> Cutoffs {
  size = branch.children.size
  if branch.status() is :lost { return Cutoffs { standby_from: 0, pointless_from: 0 } }
  if branch.rule is not :fallback { return Cutoffs { standby_from: size, pointless_from: size } }
  Cutoffs {
    standby_from: min(branch.contenders.first + 1, size),
    pointless_from: min(branch.contenders.last + 1, size),
  }
}

// The most that anything inside a child is wanted, as far as its parent is concerned.
internal fn Cutoffs.demand(self, at: Int) -> Demand {
  if at >= @pointless_from { :pointless } else if at >= @standby_from { :standby } else { :needed }
}

// Returns none unless the path leads to an unfinished source.
pub fn demand<Value: Owned, Error: Owned>(node: Node<Value, Error>, path: [Text]) -> Demand? {
  claim result == demand_at(node, path)
  claim (result is not none) == is_unfinished(node, path)
  claim (result == :pointless) == (is_unfinished(node, path) and is_dropped(node, path))

  proof cutoffs_are_exact(node)
  match node.body {
    :source(outcome) => if path.is_empty() and outcome is none { :needed } else { none }
    :branch(branch) => {
      at = try branch.positions.get(try path.first())
      inner = try demand(branch.children[at], path[1..])
      outer = cutoffs(branch).demand(at)
      if outer.urgency < inner.urgency { outer } else { inner }
    }
  }
}

// Lists the unfinished sources whose demand is `least` or more.
pub fn unfinished<Value: Owned, Error: Owned>(
  node: Node<Value, Error>,
  least: Demand,
) -> List<Trail> {
  claim lists_wanted(node, least, paths_of(result))

  proof a_settled_node_wants_nothing(node)
  var found = List<Trail>()
  match node.body {
    :source(outcome) => if outcome is none { found.push(Trail()) }
    // Whatever is unfinished in a settled node is pointless.
    :branch(_) if least is not :pointless and node.is_settled() => {}
    :branch(branch) => for at, child in branch.children {
      // Each wanted source of an earlier child has been listed once.
      invariant lists_wanted_before(node, least, paths_of(found), at)

      if cutoffs(branch).demand(at).urgency >= least.urgency {
        inner = unfinished(child, least)
        proof a_wanted_child_is_listed(node, least, paths_of(found), at, paths_of(inner))
        found.append(under(child.name, inner))
      } else {
        proof an_unwanted_child_is_skipped(node, least, paths_of(found), at)
      }
    }
  }

  found
}

// Lists the unfinished sources at or below a path, whatever their demand.
pub fn unfinished_below<Value: Owned, Error: Owned>(
  node: Node<Value, Error>,
  path: [Text],
) -> List<NodePath> {
  claim lists_below(node, path, result)

  inner = if node.find(path) is some(found) {
    into_paths(unfinished(found, :pointless))
  } else {
    []
  }

  proof the_sources_below_are_listed(node, path, inner)
  inner.map(rest => path + rest)
}

// A branch on the way to a node: which child leads on, and its cutoffs before that node changed.
pub data Waypoint { at: Size, before: Cutoffs }

// Notes the cutoffs of each branch on the way to a node, or fails if the call can't end that node.
// Outside it, a change within it can move only these cutoffs, so comparing them afterward finds
// what changed without a walk of the whole tree.
pub inline fn route_to<Value: Owned, Error: Owned>(
  node: Node<Value, Error>,
  path: [Text],
  target: Target,
) -> List<Waypoint> fails Refusal {
  claim succeeds == can_end(node, path, target)
  claim if succeeds { is_route_to(node, path, result) }

  var route = List<Waypoint>()
  add_route_back(edit route, node, path, target)
  route.reverse()
  route
}

// Notes each waypoint on the way back up, so that a call that's refused has noted none.
fn add_route_back<Value: Owned, Error: Owned>(
  edit route: List<Waypoint>,
  node: Node<Value, Error>,
  path: [Text],
  target: Target,
) fails Refusal {
  proved require route.is_empty()
  claim succeeds == can_end(node, path, target)
  claim if succeeds { is_route_to(node, path, route.reversed()) }

  [name, ..] = path else {
    if node.refusal(target) is some(reason) { fail reason }
    return
  }

  :branch(branch) = node.body else fail :unknown_path
  at = branch.positions.get(name) else fail :unknown_path
  add_route_back(edit route, branch.children[at], path[1..], target)
  route.push(Waypoint { at, before: cutoffs(branch) })
}

// Lists the sources of `earlier`, where the route was noted, that have since become needed, or else
// pointless. They're in the child that the route leads to, or in one that a cutoff has swept past.
pub fn moved_into<Value: Owned, Error: Owned>(
  node: Node<Value, Error>,
  route: [Waypoint],
  demand: Demand,
  earlier: ProofOnly<Node<Value, Error>>,
) -> List<Trail> {
  proved require is_route_between(earlier, node, route) and demand is not :standby
  claim lists_moves(earlier, node, demand, paths_of(result))
  claim if demand is :pointless {
    every path in paths_of(result) { is_dropped(node, path) }
  } by {
    prove every path in paths_of(result) { moves_into(earlier, node, demand, path) }
  }

  proof an_idle_sweep_moves_nothing(earlier, node, route, demand)
  :branch(branch) = node.body else return []
  Waypoint { at, before } = route.first() else return []
  now = cutoffs(branch)

  // A child that comes off standby brings just what it needs, but one that's dropped takes its own
  // backups with it.
  (first, end, least) = if demand is :needed {
    (before.standby_from, now.standby_from, Demand.needed)
  } else {
    (now.pointless_from, before.pointless_from, Demand.standby)
  }

  if at >= end { return [] }

  inside = moved_into(branch.children[at], route[1..], demand, proof_only(child_at(earlier, at)))
  proof the_changed_child_is_listed(earlier, node, route, demand, paths_of(inside))
  proof cutoffs_move_one_way(earlier, node, route)
  var found = under(branch.children[at].name, inside)
  for swept in first..end {
    // The moves inside the changed child and the earlier ones have each been listed once.
    invariant lists_moves_before(earlier, node, route, demand, swept, paths_of(found))

    child = branch.children[swept]
    inner = unfinished(child, least)
    proof a_swept_child_is_listed(
      earlier,
      node,
      route,
      demand,
      paths_of(found),
      swept,
      paths_of(inner),
    )
    found.append(under(child.name, inner))
  }

  proof the_sweep_misses_nothing(earlier, node, route, demand, paths_of(found))
  found
}
