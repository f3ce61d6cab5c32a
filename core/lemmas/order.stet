// A node's state follows from its plan and its reports, and not from their order.
import ../meaning { AnyPath, ends_alike, layout_of }
import ../node { Node }

pub proof fn reports_decide_the_state<Value: Owned, Error: Owned>(
  a: Node<Value, Error>,
  b: Node<Value, Error>,
) {
  require layout_of(a) == layout_of(b)
  require every path: AnyPath { ends_alike(a, b, path.names) }
  claim identical(a, b)

  maps_go_by_entries()
  prove ends_alike(a, b, [])

  if a.body is :branch(left) and b.body is :branch(right) {
    prove left.children.map(child => layout_of(child))
      == right.children.map(child => layout_of(child))
    prove left.children.size == right.children.size
    prove every at in 0..left.children.size {
      identical(left.children[at], right.children[at])
    } by {
      prove layout_of(left.children[at]) == layout_of(right.children[at])
      prove every path: AnyPath {
        ends_alike(left.children[at], right.children[at], path.names)
      } by {
        spec whole = [left.children[at].name] + path.names
        prove ends_alike(a, b, whole)
      }

      reports_decide_the_state(left.children[at], right.children[at])
    }

    prove identical(left.children, right.children)
    prove left.positions.keys() == right.positions.keys()
    prove identical(left.positions, right.positions)
  }
}
