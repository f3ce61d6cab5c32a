import ./lemmas/paths { paths_of, prefixed }

// The names that lead from the root down to a node. The root's own path is empty.
pub type NodePath = List<Text>

// A path that's still being built, from a source up to the root. Adding each name to the front of a
// List would move all the others, which takes minutes in a deep plan.
pub type Trail = Deque<Text>

// Turns trails that start at a child into trails that start at its parent. It's inline because
// every update calls it at each level of its route, mostly with no trails.
pub inline fn under(child: Text, take trails: List<Trail>) -> List<Trail> {
  claim paths_of(result) == prefixed(child, paths_of(old trails))

  for edit trail in trails { trail.push_front(child) }
  trails
}

pub fn into_paths(take trails: List<Trail>) -> List<NodePath> {
  claim result == paths_of(old trails)

  var paths = List<NodePath>()
  for trail in take trails { paths.push(trail.into_list()) }
  paths
}

// Writes a path for people to read, as in "/reviews/stars". Names aren't escaped.
pub fn path_text(path: [Text]) -> Text { "/{path.join("/")}" }

expect path_text([]) == "/"
expect path_text(["reviews", "stars"]) == "/reviews/stars"
