// A report with follow-ups adds just the sources below its own.
import ../meaning { AnyPath, can_become, demand_at, is_unfinished, lists_below, lists_changes }
import ../node { Body, Node }
import ../path { NodePath }
import ../work { Demand }
import ./demand { demand_never_goes_back }
import ./recording { changes_only }
import ./updates { lists_moves, moves_into }

proof fn new_sources_are_below<Value: Owned, Error: Owned>(
  before: Node<Value, Error>,
  after: Node<Value, Error>,
  top: [Text],
  new_body: Body<Value, Error>,
  path: [Text],
) {
  require changes_only(before, after, top, new_body), new_body is :branch(_)
  claim if is_unfinished(after, path) { top.is_prefix_of(path) == not is_unfinished(before, path) }

  if before.body is :branch(was)
      and after.body is :branch(now)
      and path.size > 0
      and path[0] == top[0]
      and was.positions.get(top[0]) is some(at) {
    new_sources_are_below(was.children[at], now.children[at], top[1..], new_body, path[1..])
  }
}

// Those of a list's sources that are in this demand.
pub spec fn having<Value: Owned, Error: Owned>(
  node: Node<Value, Error>,
  demand: Demand,
  paths: [NodePath],
) -> [NodePath] {
  paths.filter(path => demand_at(node, path) == demand)
}

// The old sources that came into a demand, and then the new ones that are in it, are all that did.
pub proof fn new_sources_complete_the_list<Value: Owned, Error: Owned>(
  before: Node<Value, Error>,
  after: Node<Value, Error>,
  top: [Text],
  new_body: Body<Value, Error>,
  added: [NodePath],
  demand: Demand,
  moved: [NodePath],
) {
  require changes_only(before, after, top, new_body),
    new_body is :branch(_),
    can_become(before, after)
  require lists_below(after, top, added)
  require if demand is :standby {
    moved.size == 0
  } else {
    lists_moves(before, after, demand, moved)
  }

  claim lists_changes(before, after, demand, moved + having(after, demand, added))

  spec new = having(after, demand, added)
  prove every path: AnyPath {
    moved.has(path.names) == moves_into(before, after, demand, path.names)
      and new.has(path.names)
        == (demand_at(before, path.names) is none and demand_at(after, path.names) == demand)
  } by {
    new_sources_are_below(before, after, top, new_body, path.names)
    demand_never_goes_back(before, after, path.names)
  }

  prove every path in new { not moved.has(path) } by { prove new.has(path) }
}
