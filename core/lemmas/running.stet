// A caller who follows the updates always has every needed source running.
import ../meaning {
  AnyPath, demand_at, demand_moves_on, demand_outside_moves_on, has_no_repeats, is_unfinished,
  lists_below, lists_changes,
}
import ../node { Node }
import ../path { NodePath }

// Whether each needed source is running, and nothing runs twice, on standby or after it has ended.
pub spec fn covers_the_needed<Value: Owned, Error: Owned>(
  node: Node<Value, Error>,
  running: [NodePath],
) -> Bool {
  has_no_repeats(running) and every path: AnyPath {
    demand = demand_at(node, path.names)
    if running.has(path.names) {
      demand == :needed or demand == :pointless
    } else {
      demand != :needed
    }
  }
}

pub proof fn a_running_source_is_unfinished<Value: Owned, Error: Owned>(
  node: Node<Value, Error>,
  running: [NodePath],
  at: Int,
) {
  require covers_the_needed(node, running), 0 <= at < running.size
  claim is_unfinished(node, running[at])

  prove running.has(running[at])
}

pub proof fn starting_keeps_it_covered<Value: Owned, Error: Owned>(
  before: Node<Value, Error>,
  after: Node<Value, Error>,
  running: [NodePath],
  at: Int,
  needed: [NodePath],
) {
  require covers_the_needed(before, running), 0 <= at < running.size
  require every path: AnyPath {
    demand_at(before, path.names) is none or demand_moves_on(before, after, running[at], path.names)
  }

  require lists_changes(before, after, :needed, needed)
  claim covers_the_needed(after, running.without(at) + needed)

  spec others = running.without(at)
  prove every path: AnyPath {
    others.has(path.names) == (running.has(path.names) and path.names != running[at])
  }

  prove every path in needed { not others.has(path) }
}

pub proof fn giving_up_keeps_it_covered<Value: Owned, Error: Owned>(
  before: Node<Value, Error>,
  after: Node<Value, Error>,
  running: [NodePath],
  top: [Text],
  ended: [NodePath],
  needed: [NodePath],
) {
  require covers_the_needed(before, running), lists_below(before, top, ended)
  require every path: AnyPath { demand_outside_moves_on(before, after, top, path.names) }
  require lists_changes(before, after, :needed, needed)
  claim covers_the_needed(after, running.filter(path => not ended.has(path)) + needed)

  spec others = running.filter(path => not ended.has(path))
  prove every path: AnyPath {
    others.has(path.names) == (running.has(path.names) and not ended.has(path.names))
  }

  prove every path in needed { not others.has(path) }
}

pub proof fn canceling_keeps_it_covered<Value: Owned, Error: Owned>(
  before: Node<Value, Error>,
  after: Node<Value, Error>,
  running: [NodePath],
  pointless: [NodePath],
) {
  require covers_the_needed(after, running), lists_changes(before, after, :pointless, pointless)
  claim covers_the_needed(after, running.filter(path => not pointless.has(path)))
}
