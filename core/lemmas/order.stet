// A node's state follows from its plan and its outcomes, and not from the order of the reports.
import ../meaning { AnyPath, can_become, outcome_at }
import ../node { Node }

pub proof fn can_stay<Value: Owned, Error: Owned>(node: Node<Value, Error>) {
  claim can_become(node, node)

  if node.body is :branch(branch) {
    prove every child in branch.children { can_become(child, child) } by { can_stay(child) }
  }
}

pub proof fn changes_add_up<Value: Owned, Error: Owned>(
  a: Node<Value, Error>,
  b: Node<Value, Error>,
  c: Node<Value, Error>,
) {
  require can_become(a, b), can_become(b, c)
  claim can_become(a, c)

  if a.body is :branch(first) and b.body is :branch(second) and c.body is :branch(third) {
    prove every at in 0..first.children.size {
      can_become(first.children[at], third.children[at])
    } by {
      changes_add_up(first.children[at], second.children[at], third.children[at])
    }
  }
}

pub proof fn outcomes_decide_the_state<Value: Owned, Error: Owned>(
  start: Node<Value, Error>,
  a: Node<Value, Error>,
  b: Node<Value, Error>,
) {
  require can_become(start, a), can_become(start, b)
  require every path: AnyPath {
    identical(outcome_at(a, path.names), outcome_at(b, path.names))
  }

  claim identical(a, b)

  if start.body is :branch(branch) and a.body is :branch(left) and b.body is :branch(right) {
    prove every at in 0..branch.children.size {
      identical(left.children[at], right.children[at])
    } by {
      prove can_become(branch.children[at], left.children[at])
        and can_become(branch.children[at], right.children[at])
      prove every path: AnyPath {
        identical(
          outcome_at(left.children[at], path.names),
          outcome_at(right.children[at], path.names),
        )
      } by {
        spec whole = [left.children[at].name] + path.names
        prove identical(outcome_at(a, whole), outcome_at(b, whole))
        prove identical(outcome_at(a, whole), outcome_at(left.children[at], path.names))
        prove identical(outcome_at(b, whole), outcome_at(right.children[at], path.names))
      }

      outcomes_decide_the_state(branch.children[at], left.children[at], right.children[at])
    }
  }
}
