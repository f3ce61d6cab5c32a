// The names that lead from the root down to a node. The root's own path is empty.
pub type NodePath = List<Text>

// Writes a path for people to read, as in "/reviews/stars". Names aren't escaped.
pub fn path_text(path: [Text]) -> Text { "/{path.join("/")}" }

expect path_text([]) == "/"
expect path_text(["reviews", "stars"]) == "/reviews/stars"
