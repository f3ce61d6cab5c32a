// Failing the work that still matters settles a run, and takes nothing from its tree.
import ../meaning { AnyPath, can_become, is_cut_short, largest_tree, outcome_at }
import ../node { Node }
import ./demand { a_source_has_a_demand_until_it_ends, demand_never_goes_back }
import ./order { can_stay }
import ./pointless { dropped_children_are_ignored }
import ./progress { an_unsettled_node_needs_a_source, awaited }

pub proof fn a_deadline_settles_the_same_tree<Value: Owned, Error: Owned>(
  node: Node<Value, Error>,
  late: Error,
  cut: Node<Value, Error>,
) {
  require is_cut_short(node, late, cut)
  claim cut.is_settled() and identical(largest_tree(node), largest_tree(cut))

  an_unsettled_node_needs_a_source(cut)
  demand_never_goes_back(node, cut, awaited(cut))
  a_source_has_a_demand_until_it_ends(node, cut, awaited(cut))
  failures_leave_the_tree(node, cut)
}

pub proof fn failures_leave_the_tree<Value: Owned, Error: Owned>(
  now: Node<Value, Error>,
  later: Node<Value, Error>,
) {
  require can_become(now, later)
  require every path: AnyPath {
    outcome_at(later, path.names) is not some(:success(_))
      or outcome_at(now, path.names) is not none
  }

  claim identical(largest_tree(now), largest_tree(later))

  if now.body is :branch(branch) and later.body is :branch(grown) {
    prove every at in 0..branch.children.size {
      identical(largest_tree(branch.children[at]), largest_tree(grown.children[at]))
    } by {
      spec child = branch.children[at]
      prove every path: AnyPath {
        outcome_at(grown.children[at], path.names) is not some(:success(_))
          or outcome_at(child, path.names) is not none
      } by {
        spec whole = [child.name] + path.names
        prove outcome_at(later, whole) is not some(:success(_))
          or outcome_at(now, whole) is not none
      }

      failures_leave_the_tree(child, grown.children[at])
    }

    can_stay(now)
    dropped_children_are_ignored(now, now, later)
  }
}
