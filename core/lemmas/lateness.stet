// Failing the work that still matters settles a run, and takes nothing from its tree.
import ../meaning { is_cut_short, largest_tree }
import ../node { Node }
import ./demand { demand_never_goes_back }
import ./futures { failures_leave_the_tree }
import ./settled { an_unsettled_node_needs_a_source, awaited }
import ./unfinished { a_source_has_a_demand_until_it_ends }

pub proof fn a_deadline_settles_the_same_tree<Value: Owned, Error: Owned>(
  node: Node<Value, Error>,
  late: Error,
  cut: Node<Value, Error>,
) {
  require is_cut_short(node, late, cut)
  claim cut.is_settled() and identical(largest_tree(node), largest_tree(cut))

  an_unsettled_node_needs_a_source(cut)
  demand_never_goes_back(node, cut, awaited(cut))
  a_source_has_a_demand_until_it_ends(node, cut, awaited(cut))
  failures_leave_the_tree(node, cut)
}
