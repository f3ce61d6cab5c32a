// Facts about paths, and about lists of them.
import ../meaning { AnyPath, has_no_repeats, is_unfinished, node_at }
import ../node { Node }
import ../path { NodePath, Trail }

pub spec fn paths_of(trails: [Trail]) -> [NodePath] { trails.map(trail => trail.items()) }

pub spec fn prefixed(name: Text, paths: [NodePath]) -> [NodePath] {
  paths.map(path => [name] + path)
}

pub proof fn a_child_adds_its_own_paths(found: [NodePath], name: Text, inner: [NodePath]) {
  require has_no_repeats(found), has_no_repeats(inner)
  require every path in found { path.first() != name or not inner.has(path[1..]) }
  claim has_no_repeats(found + prefixed(name, inner))
  claim every path: AnyPath {
    (found + prefixed(name, inner)).has(path.names)
      == (found.has(path.names) or (path.names.first() == name and inner.has(path.names[1..])))
  }
}

// The position of the child that a path starts at.
pub spec fn first_step<Value: Owned, Error: Owned>(node: Node<Value, Error>, path: [Text]) -> Int? {
  :branch(branch) = node.body else return none
  try branch.positions.get(try path.first())
}

pub spec fn child_at<Value: Owned, Error: Owned>(
  node: Node<Value, Error>,
  at: Int,
) -> Node<Value, Error> {
  if node.body is :branch(branch) and 0 <= at < branch.children.size {
    branch.children[at]
  } else {
    node
  }
}

pub proof fn a_path_goes_through<Value: Owned, Error: Owned>(
  node: Node<Value, Error>,
  top: [Text],
  rest: [Text],
) {
  claim is_unfinished(node, top + rest)
    == (node_at(node, top) is some(found) and is_unfinished(found, rest))

  if node.body is :branch(branch) and top.size > 0 and branch.positions.get(top[0]) is some(at) {
    a_path_goes_through(branch.children[at], top[1..], rest)
  }
}
