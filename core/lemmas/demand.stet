// A source's demand only moves one way: from standby to needed, and from either to pointless.
import ../meaning {
  AnyPath, can_become, can_move, demand_at, demand_moves_on, drops_child, is_dropped, is_recorded,
}
import ../node { Node, Outcome }
import ../plan { Plan }
import ./futures { verdicts_on_a_child_last }
import ./unfinished { a_source_has_a_demand_until_it_ends }

pub proof fn demand_never_goes_back<Value: Owned, Error: Owned>(
  now: Node<Value, Error>,
  later: Node<Value, Error>,
  path: [Text],
) {
  require can_become(now, later)
  claim if demand_at(now, path) is some(earlier) and demand_at(later, path) is some(demand) {
    can_move(earlier, demand)
  }

  if now.body is :branch(branch)
      and later.body is :branch(grown)
      and path.size > 0
      and branch.positions.get(path[0]) is some(at) {
    verdicts_on_a_child_last(now, later, at)
    demand_never_goes_back(branch.children[at], grown.children[at], path[1..])
  }
}

pub proof fn dropped_work_stays_dropped<Value: Owned, Error: Owned>(
  now: Node<Value, Error>,
  later: Node<Value, Error>,
  path: [Text],
  below: [Text],
) {
  require can_become(now, later), is_dropped(now, path), path.is_prefix_of(below)
  claim is_dropped(later, below)

  if now.body is :branch(branch)
      and later.body is :branch(grown)
      and branch.positions.get(path[0]) is some(at) {
    verdicts_on_a_child_last(now, later, at)
    if not drops_child(now, at) {
      dropped_work_stays_dropped(branch.children[at], grown.children[at], path[1..], below[1..])
    }
  }
}

pub proof fn a_report_moves_demands_on<Value: Owned, Error: Owned>(
  before: Node<Value, Error>,
  after: Node<Value, Error>,
  path: [Text],
  outcome: Outcome<Value, Error>,
  follow_ups: [Plan]?,
) {
  require is_recorded(before, after, path, outcome, follow_ups)
  claim every other: AnyPath {
    demand_moves_on(before, after, path, other.names)
      or (follow_ups is not none and demand_at(before, other.names) is none)
  } by {
    demand_never_goes_back(before, after, other.names)
    a_source_has_a_demand_until_it_ends(before, after, other.names)
  }
}
