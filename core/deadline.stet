// Ends a run early.
import ./failure { FailureKind }
import ./lemmas/demand { a_source_has_a_demand_until_it_ends }
import ./lemmas/order { can_stay, changes_add_up }
import ./lemmas/route { a_change_is_recorded }
import ./meaning { AnyPath, can_become, is_cut_short, still_matters, outcome_at }
import ./node { Node }
import ./path { into_paths }
import ./work

// Fails every source that's needed or on standby with `late`.
pub fn cut_short<Value: Owned + Copy, Error: Owned + Copy>(
  node: Node<Value, Error>,
  late: Error,
) -> Node<Value, Error> {
  claim is_cut_short(node, late, result)

  var cut = copy node
  paths = into_paths(work.unfinished(node, :standby))
  proof can_stay(node)
  for at, path in paths {
    // The sources so far have failed, and every other outcome is as it was.
    invariant every other: AnyPath {
      if paths[..at].has(other.names) {
        outcome_at(cut, other.names) is some(:failure(error)) and identical(error, late)
      } else {
        identical(outcome_at(cut, other.names), outcome_at(node, other.names))
      }
    }

    spec before = cut
    prove paths.has(path) and not paths[..at].has(path)
    proof a_source_has_a_demand_until_it_ends(node, node, path)
    proof a_source_has_a_demand_until_it_ends(node, cut, path)
    if not cut.record(path, :source(:failure(late))) {
      panic("an unfinished source takes a report")
    }

    proof a_change_is_recorded(before, cut, path, :source(:failure(late)), :failure(late), none)
    proof changes_add_up(node, before, cut)
  }

  cut
}

// The kind of a failure at a deadline, going by the node as it was before it was cut short.
pub fn kind_of<Value: Owned, Error: Owned>(node: Node<Value, Error>, path: [Text]) -> FailureKind {
  match work.demand(node, path) {
    some(:needed) => :late
    some(:standby) => :standby
    // A deadline leaves pointless work unfinished, so only a report can have failed it.
    some(:pointless) | none => :reported
  }
}
