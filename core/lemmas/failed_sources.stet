// Gathering the failed sources of each child in turn leaves none out, and lists none twice.
import ../meaning { AnyPath, has_no_repeats, outcome_at }
import ../node { Node }
import ../path { NodePath }
import ./paths { a_child_adds_its_own_paths, first_step, prefixed }

pub spec fn lists_failed<Value: Owned, Error: Owned>(
  node: Node<Value, Error>,
  paths: [NodePath],
) -> Bool {
  has_no_repeats(paths) and every path: AnyPath {
    paths.has(path.names) == (outcome_at(node, path.names) is some(:failure(_)))
  }
}

pub spec fn lists_failed_before<Value: Owned, Error: Owned>(
  node: Node<Value, Error>,
  paths: [NodePath],
  end: Int,
) -> Bool {
  has_no_repeats(paths) and every path: AnyPath {
    paths.has(path.names)
      == (outcome_at(node, path.names) is some(:failure(_))
        and first_step(node, path.names) is some(at)
        and at < end)
  }
}

pub proof fn a_child_adds_its_failures<Value: Owned, Error: Owned>(
  node: Node<Value, Error>,
  found: [NodePath],
  at: Int,
  inner: [NodePath],
) {
  require lists_failed_before(node, found, at)
  require node.body is :branch(branch)
    and 0 <= at < branch.children.size
    and lists_failed(branch.children[at], inner)
  claim node.body is :branch(branch)
    and lists_failed_before(node, found + prefixed(branch.children[at].name, inner), at + 1)

  if node.body is :branch(branch) {
    spec child = branch.children[at]
    prove every path in found { path.first() != child.name } by { prove found.has(path) }

    a_child_adds_its_own_paths(found, child.name, inner)
  }
}
