// Where a failure stops, and what an answer has to say of it.
part of meaning

pub spec fn can_spare<Value: Owned, Error: Owned>(
  parent: Branch<Value, Error>,
  child: Node<Value, Error>,
) -> Bool {
  not child.is_required
    and is_enough(parent.rule, parent.children.count(other => survives(other, true)))
}

pub spec fn has_absorber<Value: Owned, Error: Owned>(
  node: Node<Value, Error>,
  path: [Text],
) -> Bool {
  :branch(branch) = node.body else return false
  if path.size == 0 { return false }
  at = branch.positions.get(path[0]) else return false
  can_spare(branch, branch.children[at]) or has_absorber(branch.children[at], path[1..])
}

// Whether `place` is the node nearest to the end of `path` that can absorb a loss there.
pub spec fn stops_at<Value: Owned, Error: Owned>(
  node: Node<Value, Error>,
  path: [Text],
  place: [Text],
  absorber: Absorber,
) -> Bool {
  claim if result { (absorber is not :nothing) == has_absorber(node, path) }

  if path.size == 0 { return place.size == 0 and absorber is :nothing }
  :branch(branch) = node.body else return false
  at = branch.positions.get(path[0]) else return false
  child = branch.children[at]
  if has_absorber(child, path[1..]) {
    return place.size > 0
      and place[0] == child.name
      and stops_at(child, path[1..], place[1..], absorber)
  }

  if not can_spare(branch, child) { return place.size == 0 and absorber is :nothing }
  match branch.rule {
    :group => place == [child.name] and absorber is :optional
    :quorum(_) => place.size == 0 and absorber is :quorum
    :fallback => place.size == 0 and absorber is :fallback
  }
}

// Whether a failure was reported with this error, and stops where it says.
pub spec fn is_accurate<Value: Owned, Error: Owned>(
  node: Node<Value, Error>,
  failure: Failure<Error>,
) -> Bool {
  outcome_at(node, failure.path) is some(:failure(error))
    and identical(error, failure.error)
    and stops_at(node, failure.path, failure.stop.path, failure.stop.absorbed_by)
}

pub spec fn lists_every_failure<Value: Owned, Error: Owned>(
  node: Node<Value, Error>,
  failures: [Failure<Error>],
) -> Bool {
  every path: AnyPath {
    outcome_at(node, path.names) is not some(:failure(_))
      or any failure in failures { failure.path == path.names }
  }
}

pub spec fn lists_each_once<Error: Owned>(failures: [Failure<Error>]) -> Bool {
  failures.all_distinct(failure => failure.path)
}

// Whether a failure's kind says how things stand with its source in this node.
pub spec fn has_true_kind<Value: Owned, Error: Owned>(
  node: Node<Value, Error>,
  failure: Failure<Error>,
) -> Bool {
  (failure.kind is :reported) == (outcome_at(node, failure.path) is some(:failure(_)))
    and (failure.kind is :late) == (demand_at(node, failure.path) == :needed)
    and (failure.kind is :standby) == (demand_at(node, failure.path) == :standby)
}

// Whether this is a source's error at a deadline: `late` if it still matters, or else the one that
// it reported.
pub spec fn is_error_at_deadline<Value: Owned, Error: Owned>(
  node: Node<Value, Error>,
  late: Error,
  path: [Text],
  error: Error,
) -> Bool {
  if still_matters(node, path) { return identical(error, late) }
  outcome_at(node, path) is some(:failure(reported)) and identical(error, reported)
}

// Whether `cut` is `node` after each source that still matters has failed with `late`, and nothing
// else has ended.
pub spec fn is_cut_short<Value: Owned, Error: Owned>(
  node: Node<Value, Error>,
  late: Error,
  cut: Node<Value, Error>,
) -> Bool {
  fails_just(node, cut, late, path => still_matters(node, path))
}
