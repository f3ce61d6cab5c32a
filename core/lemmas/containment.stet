// A node is lost exactly when some failure reaches it without passing anything that can absorb it.
import ../failure { Failure }
import ../meaning {
  can_spare, has_absorber, is_accurate, lists_every_failure, outcome_at, survives,
}
import ../node { Node }
import ./settled { settled_children }
import ./survival { status_is_exact }

pub spec fn reaches<Value: Owned, Error: Owned>(path: [Text], node: Node<Value, Error>) -> Bool {
  outcome_at(node, path) is some(:failure(_)) and not has_absorber(node, path)
}

// The path of a failure that's to blame if the node is lost.
pub spec fn culprit<Value: Owned, Error: Owned>(node: Node<Value, Error>) -> [Text] {
  :branch(branch) = node.body else return []
  at = branch.children.find_where(
    child => not survives(child, true) and not can_spare(branch, child)
  ) else return []
  [branch.children[at].name] + culprit(branch.children[at])
}

pub proof fn a_loss_has_a_culprit<Value: Owned, Error: Owned>(node: Node<Value, Error>) {
  claim survives(node, true) or reaches(culprit(node), node)

  if node.body is :branch(branch) and not survives(node, true) {
    if branch.children.find_where(
      child => not survives(child, true) and not can_spare(branch, child)
    ) is some(at) {
      a_loss_has_a_culprit(branch.children[at])
    }
  }
}

pub proof fn what_is_reached_is_lost<Value: Owned, Error: Owned>(
  node: Node<Value, Error>,
  path: [Text],
) {
  claim if reaches(path, node) { not survives(node, true) }

  if node.body is :branch(branch) and path.size > 0 and branch.positions.get(path[0]) is some(at) {
    what_is_reached_is_lost(branch.children[at], path[1..])
  }
}

pub proof fn the_failures_explain_a_loss<Value: Owned, Error: Owned>(
  node: Node<Value, Error>,
  failures: [Failure<Error>],
) {
  require node.is_settled(), lists_every_failure(node, failures)
  require every failure in failures { is_accurate(node, failure) }
  claim survives(node, false)
    == every failure in failures { failure.stop.absorbed_by is not :nothing }

  status_is_exact(node)
  settled_children(node)
  a_loss_has_a_culprit(node)
  prove every failure in failures {
    failure.stop.absorbed_by is not :nothing or not survives(node, true)
  } by {
    what_is_reached_is_lost(node, failure.path)
  }
}
