// A source with follow-ups acts as a group that was planned with them and its own result.
import ../meaning { is_planned_ahead, kept_at, node_at, survives }
import ../node { Node }
import ./survival { same_survivors }

proof fn the_same_nodes_survive<Value: Owned, Error: Owned>(
  node: Node<Value, Error>,
  planned: Node<Value, Error>,
) {
  require is_planned_ahead(node, planned)
  claim survives(node, false) == survives(planned, false)

  if node.body is :branch(branch) and planned.body is :branch(twin) {
    prove every at, child in branch.children {
      child.is_required == twin.children[at].is_required
        and survives(child, false) == survives(twin.children[at], false)
    } by {
      the_same_nodes_survive(child, twin.children[at])
    }

    if branch.own_value is none { same_survivors(branch.children, twin.children, false) }
  }
}

pub proof fn the_same_nodes_are_kept<Value: Owned, Error: Owned>(
  node: Node<Value, Error>,
  planned: Node<Value, Error>,
  path: [Text],
) {
  require is_planned_ahead(node, planned), node_at(node, path) is not none
  claim (kept_at(node, path) is none) == (kept_at(planned, path) is none)

  the_same_nodes_survive(node, planned)
  if node.body is :branch(branch)
      and planned.body is :branch(twin)
      and path.size > 0
      and branch.positions.get(path[0]) is some(at) {
    prove is_planned_ahead(branch.children[at], twin.children[at])
      and twin.positions.get(path[0]) == at

    // The same siblings survive, so a fallback chooses the same one.
    prove every other, child in branch.children {
      survives(child, false) == survives(twin.children[other], false)
    } by {
      the_same_nodes_survive(child, twin.children[other])
    }

    the_same_nodes_are_kept(branch.children[at], twin.children[at], path[1..])
  }
}
