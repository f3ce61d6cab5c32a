import bulkhead {
  Answer, Assembly, NodePath, Plan, Tree, fallback, group, path_text, quorum, source,
}

pub type Page = Assembly<Text, Text>

pub fn shop() -> Plan {
  group("shop", [
    source("product"),
    group("reviews", [source("stars"), source("comments"), source("photos").optional()]).optional(),
    fallback("tips", [source("personal"), source("popular"), source("default")]),
    quorum("prices", 2, [source("a"), source("b"), source("c")]),
  ])
}

// Reads a path such as "reviews/stars".
pub fn at(text: Str) -> NodePath { text.replace("/", " ").words().map(name => copy name) }

pub fn paths(text: Str) -> List<NodePath> { text.words().map(at) }

// Makes reports such as "+product -reviews/stars", where + is a success and - is a failure. Each
// value or error is the word that reported it.
pub fn after(plan: Plan, reports: Str) -> Page {
  var page = Page.new(plan)
  for word in reports.words() {
    _ = page.report(
      at(word[1..]),
      if word.starts_with("+") { :success(word) } else { :failure(word) },
    )
  }

  page
}

// Writes the names in a tree, as in "shop(product tips>popular search+(hit))".
pub fn outline(tree: Tree<Text>?) -> Text {
  node = tree else return "nothing"
  match node.content {
    :value(_) => node.name
    :with_follow_ups(_, parts) => "{node.name}+({parts.map(part => outline(part)).join(" ")})"
    :parts(parts) => "{node.name}({parts.map(part => outline(part)).join(" ")})"
    :choice(chosen) => "{node.name}>{outline(chosen)}"
  }
}

// Writes all that an answer says of each failure, as in "/a/b: down, reported, optional at /a".
pub fn blame(answer: Answer<Text, Text>) -> List<Text> {
  answer.failures.map(failure => {
    stop = "{failure.stop.absorbed_by.name} at {path_text(failure.stop.path)}"
    "{path_text(failure.path)}: {failure.error}, {failure.kind.name}, {stop}"
  })
}
