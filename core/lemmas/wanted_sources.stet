// Gathering the wanted sources of each child in turn lists each of them once.
import ../meaning {
  AnyPath, demand_at, drops_child, has_no_repeats, holds_back_child, is_unfinished, lists_below,
  node_at,
}
import ../node { Node }
import ../path { NodePath }
import ../work { Demand, cutoffs }
import ./paths { a_child_adds_its_own_paths, a_path_goes_through, first_step, prefixed }
import ./survival { status_is_exact }

pub proof fn cutoffs_are_exact<Value: Owned, Error: Owned>(node: Node<Value, Error>) {
  claim if node.body is :branch(branch) {
    every at in 0..branch.children.size {
      (at >= cutoffs(branch).pointless_from) == drops_child(node, at)
        and (at >= cutoffs(branch).standby_from)
          == (drops_child(node, at) or holds_back_child(node, at))
    }
  }

  status_is_exact(node)
}

pub spec fn is_wanted<Value: Owned, Error: Owned>(
  node: Node<Value, Error>,
  path: [Text],
  least: Demand,
) -> Bool {
  demand_at(node, path) is some(demand) and demand.urgency >= least.urgency
}

pub spec fn lists_wanted<Value: Owned, Error: Owned>(
  node: Node<Value, Error>,
  least: Demand,
  paths: [NodePath],
) -> Bool {
  has_no_repeats(paths)
    and every path: AnyPath { paths.has(path.names) == is_wanted(node, path.names, least) }
}

pub spec fn lists_wanted_before<Value: Owned, Error: Owned>(
  node: Node<Value, Error>,
  least: Demand,
  paths: [NodePath],
  end: Int,
) -> Bool {
  has_no_repeats(paths) and every path: AnyPath {
    paths.has(path.names)
      == (is_wanted(node, path.names, least)
        and first_step(node, path.names) is some(at)
        and at < end)
  }
}

pub proof fn a_wanted_child_is_listed<Value: Owned, Error: Owned>(
  node: Node<Value, Error>,
  least: Demand,
  found: [NodePath],
  at: Int,
  inner: [NodePath],
) {
  require lists_wanted_before(node, least, found, at)
  require node.body is :branch(branch)
    and 0 <= at < branch.children.size
    and cutoffs(branch).demand(at).urgency >= least.urgency
    and lists_wanted(branch.children[at], least, inner)
  claim node.body is :branch(branch)
    and lists_wanted_before(node, least, found + prefixed(branch.children[at].name, inner), at + 1)

  if node.body is :branch(branch) {
    cutoffs_are_exact(node)
    spec child = branch.children[at]
    prove every path in found { path.first() != child.name } by { prove found.has(path) }

    a_child_adds_its_own_paths(found, child.name, inner)
  }
}

pub proof fn an_unwanted_child_is_skipped<Value: Owned, Error: Owned>(
  node: Node<Value, Error>,
  least: Demand,
  found: [NodePath],
  at: Int,
) {
  require lists_wanted_before(node, least, found, at)
  require node.body is :branch(branch)
    and 0 <= at < branch.children.size
    and cutoffs(branch).demand(at).urgency < least.urgency
  claim lists_wanted_before(node, least, found, at + 1)

  cutoffs_are_exact(node)
}

pub proof fn the_sources_below_are_listed<Value: Owned, Error: Owned>(
  node: Node<Value, Error>,
  top: [Text],
  inner: [NodePath],
) {
  require if node_at(node, top) is some(found) {
    lists_wanted(found, :pointless, inner)
  } else {
    inner.size == 0
  }

  claim lists_below(node, top, inner.map(rest => top + rest))

  spec paths = inner.map(rest => top + rest)
  prove every path: AnyPath {
    paths.has(path.names) == (top.is_prefix_of(path.names) and is_unfinished(node, path.names))
  } by {
    if top.is_prefix_of(path.names) {
      spec rest = path.names[top.size..]
      a_path_goes_through(node, top, rest)
      prove paths.has(path.names) == inner.has(rest)
    }
  }
}
