// Decides which unfinished sources could still change the surviving tree.
import ./node { Branch, Node }
import ./path { NodePath, under }

pub table Demand | urgency: Int {
  // Its outcome can't change the surviving tree, whatever else is reported.
  pointless      | 0
  // It matters only if a fallback loses the alternatives that come before it.
  standby        | 1
  needed         | 2
}

// The most that anything inside a child is wanted, as far as this branch is concerned.
fn child_demand<Value: Owned, Error: Owned>(branch: Branch<Value, Error>, at: Int) -> Demand {
  if branch.status() is :lost { return :pointless }
  if branch.rule is not :fallback { return :needed }
  if at > branch.contenders.last { return :pointless }
  if at > branch.contenders.first { :standby } else { :needed }
}

// Returns none unless the path leads to an unfinished source.
pub fn demand<Value: Owned, Error: Owned>(node: Node<Value, Error>, path: [Text]) -> Demand? {
  match node.body {
    :source(outcome) => if path.is_empty() and outcome is none { :needed } else { none }
    :branch(branch) => {
      at = try branch.positions.get(try path.first())
      inner = try demand(branch.children[at], path[1..])
      outer = child_demand(branch, at)
      if outer.urgency < inner.urgency { outer } else { inner }
    }
  }
}

// Lists the unfinished sources whose demand is `least` or more.
pub fn unfinished<Value: Owned, Error: Owned>(
  node: Node<Value, Error>,
  least: Demand,
) -> List<NodePath> {
  var found = List<NodePath>()
  match node.body {
    :source(outcome) => if outcome is none { found.push([]) }
    :branch(branch) => for at, child in branch.children {
      if child_demand(branch, at).urgency >= least.urgency {
        found.append(under(child.name, unfinished(child, least)))
      }
    }
  }

  found
}
