// A node's state follows from its plan and its reports, and not from their order.
import ../meaning { AnyPath, can_become, ends_alike, layout_of }
import ../node { Node }

pub proof fn can_stay<Value: Owned, Error: Owned>(node: Node<Value, Error>) {
  claim can_become(node, node)

  if node.body is :branch(branch) {
    prove every child in branch.children { can_become(child, child) } by { can_stay(child) }
  }
}

pub proof fn changes_add_up<Value: Owned, Error: Owned>(
  a: Node<Value, Error>,
  b: Node<Value, Error>,
  c: Node<Value, Error>,
) {
  require can_become(a, b), can_become(b, c)
  claim can_become(a, c)

  if a.body is :branch(first) and b.body is :branch(second) and c.body is :branch(third) {
    prove every at in 0..first.children.size {
      can_become(first.children[at], third.children[at])
    } by {
      changes_add_up(first.children[at], second.children[at], third.children[at])
    }
  }
}

pub proof fn reports_decide_the_state<Value: Owned, Error: Owned>(
  a: Node<Value, Error>,
  b: Node<Value, Error>,
) {
  require layout_of(a) == layout_of(b)
  require every path: AnyPath { ends_alike(a, b, path.names) }
  claim identical(a, b)

  maps_go_by_entries()
  prove ends_alike(a, b, [])

  if a.body is :branch(left) and b.body is :branch(right) {
    prove left.children.map(child => layout_of(child))
      == right.children.map(child => layout_of(child))
    prove left.children.size == right.children.size
    prove every at in 0..left.children.size {
      identical(left.children[at], right.children[at])
    } by {
      prove layout_of(left.children[at]) == layout_of(right.children[at])
      prove every path: AnyPath {
        ends_alike(left.children[at], right.children[at], path.names)
      } by {
        spec whole = [left.children[at].name] + path.names
        prove ends_alike(a, b, whole)
      }

      reports_decide_the_state(left.children[at], right.children[at])
    }

    prove identical(left.children, right.children)
    prove left.positions.keys() == right.positions.keys()
    prove identical(left.positions, right.positions)
  }
}
