// A source's demand only moves one way: from standby to needed, and from either to pointless.
import ../meaning {
  AnyPath, can_become, demand_at, demand_moves_on, drops_child, holds_back_child, is_recorded,
  is_unfinished, outcome_at, survives,
}
import ../node { Node, Outcome }
import ./order { can_stay }
import ./pointless { decisions_last }

pub proof fn verdicts_on_a_child_last<Value: Owned, Error: Owned>(
  now: Node<Value, Error>,
  later: Node<Value, Error>,
  at: Int,
) {
  require can_become(now, later)
  claim if drops_child(now, at) { drops_child(later, at) }
  claim if holds_back_child(later, at) { holds_back_child(now, at) }

  decisions_last(now, later)
  if now.body is :branch(branch) and later.body is :branch(grown) {
    if branch.children.find_where(child => survives(child, false)) is some(first) {
      decisions_last(branch.children[first], grown.children[first])
    }

    if grown.children.find_where(child => survives(child, true)) is some(first) {
      decisions_last(branch.children[first], grown.children[first])
    }
  }
}

pub proof fn demand_never_goes_back<Value: Owned, Error: Owned>(
  now: Node<Value, Error>,
  later: Node<Value, Error>,
  path: [Text],
) {
  require can_become(now, later)
  claim if demand_at(later, path) is some(demand) {
    demand_at(now, path) is some(earlier)
      and (earlier == demand or earlier is :standby or demand is :pointless)
  }

  if now.body is :branch(branch)
      and later.body is :branch(grown)
      and path.size > 0
      and branch.positions.get(path[0]) is some(at) {
    verdicts_on_a_child_last(now, later, at)
    demand_never_goes_back(branch.children[at], grown.children[at], path[1..])
  }
}

pub proof fn a_source_has_a_demand_until_it_ends<Value: Owned, Error: Owned>(
  now: Node<Value, Error>,
  later: Node<Value, Error>,
  path: [Text],
) {
  require can_become(now, later)
  claim is_unfinished(later, path) == (is_unfinished(now, path) and outcome_at(later, path) is none)

  if now.body is :branch(branch)
      and later.body is :branch(grown)
      and path.size > 0
      and branch.positions.get(path[0]) is some(at) {
    a_source_has_a_demand_until_it_ends(branch.children[at], grown.children[at], path[1..])
  }
}

pub proof fn a_report_moves_demands_on<Value: Owned, Error: Owned>(
  before: Node<Value, Error>,
  after: Node<Value, Error>,
  path: [Text],
  outcome: Outcome<Value, Error>,
) {
  require is_recorded(before, after, path, outcome, true)
  claim every other: AnyPath { demand_moves_on(before, after, path, other.names) }

  prove every other: AnyPath { demand_moves_on(before, after, path, other.names) } by {
    demand_never_goes_back(before, after, other.names)
    a_source_has_a_demand_until_it_ends(before, after, other.names)
    can_stay(before)
    a_source_has_a_demand_until_it_ends(before, before, other.names)
  }
}
