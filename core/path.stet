import ./lemmas/paths { prefixed }

// The names that lead from the root down to a node. The root's own path is empty.
pub type NodePath = List<Text>

// Turns paths that start at a child into paths that start at its parent.
pub fn under(child: Text, take paths: List<NodePath>) -> List<NodePath> {
  claim result.size == old paths.size
  claim every at, path in result { path == [child] + (old paths)[at] }
  claim result == prefixed(child, old paths)

  for edit path in paths { path.insert(0, child) }
  paths
}

// Writes a path for people to read, as in "/reviews/stars". Names aren't escaped.
pub fn path_text(path: [Text]) -> Text { "/{path.join("/")}" }

expect path_text([]) == "/"
expect path_text(["reviews", "stars"]) == "/reviews/stars"
