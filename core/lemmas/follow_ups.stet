// Follow-ups add just the sources below their own, and then act as if they'd been planned.
import ../meaning {
  AnyPath, can_become, demand_at, follow_ups_at, has_ended, is_planned_ahead, is_unfinished,
  kept_at, layout_of, lists_below, lists_changes, needs_child, node_at, outcome_at, planned_layout,
  survives,
}
import ../node { Body, Node, Outcome }
import ../path { NodePath }
import ../plan { Plan }
import ../work { Demand, Waypoint }
import ./demand { demand_never_goes_back }
import ./layout { a_fresh_node_has_its_layout, a_fresh_node_has_no_reports, has_plan }
import ./recording { changes_only, is_ending }
import ./route { is_route_between }
import ./survival { same_survivors }
import ./updates { lists_moves, moves_into }

pub proof fn follow_ups_start_fresh<Value: Owned, Error: Owned>(
  node: Node<Value, Error>,
  outcome: Outcome<Value, Error>,
  follow_ups: [Plan]?,
) {
  require is_ending(node.body, outcome, follow_ups)
  claim has_ended(node, [], outcome, follow_ups)
  claim follow_ups is none or survives(node, true)
  claim every path: AnyPath {
    path.names.size == 0
      or (outcome_at(node, path.names) is none and follow_ups_at(node, path.names) is none)
  }

  if node.body is :branch(branch) and follow_ups is some(plans) {
    prove every at, child in branch.children {
      layout_of(child) == planned_layout(plans[at], needs_child(:group, plans[at]))
        and survives(child, true)
    } by {
      a_fresh_node_has_its_layout(child, plans[at])
    }

    prove every path: AnyPath {
      path.names.size == 0
        or (outcome_at(node, path.names) is none and follow_ups_at(node, path.names) is none)
    } by {
      if path.names.size > 0 and branch.positions.get(path.names[0]) is some(at) {
        a_fresh_node_has_no_reports(branch.children[at], plans[at], path.names[1..])
      }
    }
  }
}

pub proof fn follow_ups_give_the_plan<Value: Owned, Error: Owned>(
  node: Node<Value, Error>,
  path: [Text],
  outcome: Outcome<Value, Error>,
  plans: [Plan],
  plan: Plan,
) {
  require has_ended(node, path, outcome, plans),
    plan.shape is :branch(:group, children) and children == plans
  claim node_at(node, path) is some(found) and has_plan(found, plan)

  if node.body is :branch(branch) and path.size > 0 and branch.positions.get(path[0]) is some(at) {
    follow_ups_give_the_plan(branch.children[at], path[1..], outcome, plans, plan)
  }
}

// A report that adds a source can't lose a node.
pub proof fn follow_ups_lose_nothing<Value: Owned, Error: Owned>(
  before: Node<Value, Error>,
  after: Node<Value, Error>,
  route: [Waypoint],
  path: [Text],
) {
  require is_route_between(before, after, route)
  claim if is_unfinished(after, path) and not is_unfinished(before, path) {
    survives(after, true) == survives(before, true)
  }

  if before.body is :branch(was)
      and after.body is :branch(now)
      and path.size > 0
      and route.size > 0
      and was.positions.get(path[0]) == route[0].at {
    spec at = route[0].at
    follow_ups_lose_nothing(was.children[at], now.children[at], route[1..], path[1..])
    if is_unfinished(after, path) and not is_unfinished(before, path) {
      same_survivors(was.children, now.children, true)
    }
  }
}

proof fn new_sources_are_below<Value: Owned, Error: Owned>(
  before: Node<Value, Error>,
  after: Node<Value, Error>,
  top: [Text],
  new_body: Body<Value, Error>,
  path: [Text],
) {
  require changes_only(before, after, top, new_body), new_body is :branch(_)
  claim if is_unfinished(after, path) { top.is_prefix_of(path) == not is_unfinished(before, path) }

  if before.body is :branch(was)
      and after.body is :branch(now)
      and path.size > 0
      and path[0] == top[0]
      and was.positions.get(top[0]) is some(at) {
    new_sources_are_below(was.children[at], now.children[at], top[1..], new_body, path[1..])
  }
}

// Those of a list's sources that are in this demand.
pub spec fn having<Value: Owned, Error: Owned>(
  node: Node<Value, Error>,
  demand: Demand,
  paths: [NodePath],
) -> [NodePath] {
  paths.filter(path => demand_at(node, path) == demand)
}

// The old sources that came into a demand, and then the new ones that are in it, are all that did.
pub proof fn new_sources_complete_the_list<Value: Owned, Error: Owned>(
  before: Node<Value, Error>,
  after: Node<Value, Error>,
  top: [Text],
  new_body: Body<Value, Error>,
  added: [NodePath],
  demand: Demand,
  moved: [NodePath],
) {
  require changes_only(before, after, top, new_body),
    new_body is :branch(_),
    can_become(before, after)
  require lists_below(after, top, added)
  require if demand is :standby {
    moved.size == 0
  } else {
    lists_moves(before, after, demand, moved)
  }

  claim lists_changes(before, after, demand, moved + having(after, demand, added))

  spec new = having(after, demand, added)
  prove every path: AnyPath {
    moved.has(path.names) == moves_into(before, after, demand, path.names)
      and new.has(path.names)
        == (demand_at(before, path.names) is none and demand_at(after, path.names) == demand)
  } by {
    new_sources_are_below(before, after, top, new_body, path.names)
    demand_never_goes_back(before, after, path.names)
  }

  prove every path in new { not moved.has(path) } by { prove new.has(path) }
}

proof fn the_same_nodes_survive<Value: Owned, Error: Owned>(
  node: Node<Value, Error>,
  planned: Node<Value, Error>,
) {
  require is_planned_ahead(node, planned)
  claim survives(node, false) == survives(planned, false)

  if node.body is :branch(branch) and planned.body is :branch(twin) {
    prove every at, child in branch.children {
      child.is_required == twin.children[at].is_required
        and survives(child, false) == survives(twin.children[at], false)
    } by {
      the_same_nodes_survive(child, twin.children[at])
    }

    if branch.own_value is none { same_survivors(branch.children, twin.children, false) }
  }
}

// A source with follow-ups acts as a group that was planned with them and its own result.
pub proof fn the_same_nodes_are_kept<Value: Owned, Error: Owned>(
  node: Node<Value, Error>,
  planned: Node<Value, Error>,
  path: [Text],
) {
  require is_planned_ahead(node, planned), node_at(node, path) is not none
  claim (kept_at(node, path) is none) == (kept_at(planned, path) is none)

  the_same_nodes_survive(node, planned)
  if node.body is :branch(branch)
      and planned.body is :branch(twin)
      and path.size > 0
      and branch.positions.get(path[0]) is some(at) {
    prove is_planned_ahead(branch.children[at], twin.children[at])
      and twin.positions.get(path[0]) == at

    // The same siblings survive, so a fallback chooses the same one.
    prove every other, child in branch.children {
      survives(child, false) == survives(twin.children[other], false)
    } by {
      the_same_nodes_survive(child, twin.children[other])
    }

    the_same_nodes_are_kept(branch.children[at], twin.children[at], path[1..])
  }
}
