// Ends a run, or a part of one, early.
import ./failure { FailureKind }
import ./lemmas/futures { can_stay, changes_add_up }
import ./lemmas/recording { a_change_is_recorded }
import ./lemmas/unfinished { a_source_has_a_demand_until_it_ends }
import ./meaning { AnyPath, fails_just, has_no_repeats, is_cut_short, is_unfinished }
import ./node { Node }
import ./path { NodePath, into_paths }
import ./work

// Fails every source that's needed or on standby with `late`.
pub fn cut_short<Value: Owned + Copy, Error: Owned + Copy>(
  node: Node<Value, Error>,
  late: Error,
) -> Node<Value, Error> {
  claim is_cut_short(node, late, result)

  var cut = copy node
  fail_each(edit cut, into_paths(work.unfinished(node, :standby)), late)
  cut
}

// Fails each of these unfinished sources with the same error.
pub fn fail_each<Value: Owned, Error: Owned + Copy>(
  edit node: Node<Value, Error>,
  paths: [NodePath],
  error: Error,
) {
  proved require has_no_repeats(paths)
  proved require every path: AnyPath {
    not paths.has(path.names) or is_unfinished(node, path.names)
  }

  claim fails_just(old node, node, error, path => paths.has(path))

  spec start = node
  proof can_stay(start)
  for at, path in paths {
    invariant fails_just(start, node, error, other => paths[..at].has(other))

    spec before = node
    proof a_source_has_a_demand_until_it_ends(start, node, path)
    node.end_source(path, :source(:failure(error)))
    proof a_change_is_recorded(before, node, path, :source(:failure(error)), :failure(error), none)
    proof changes_add_up(start, before, node)
  }
}

// The kind of a failure at a deadline, going by the node as it was before it was cut short.
pub fn kind_of<Value: Owned, Error: Owned>(node: Node<Value, Error>, path: [Text]) -> FailureKind {
  match work.demand(node, path) {
    some(:needed) => :late
    some(:standby) => :standby
    // A deadline leaves pointless work unfinished, so only a report can have failed it.
    some(:pointless) | none => :reported
  }
}
