// What survives of a plan.
import ./lemmas/survival { status_is_exact }
import ./meaning { chosen_subtree, largest_tree, largest_trees, subtree_at }
import ./node { Node }

pub data Tree<Value: Owned> { name: Text, content: Content<Value> }

pub type Content<Value: Owned> =
  // What a source returned.
  | value(Value)
  // What a source returned, and those of its follow-ups that survive, in the order given.
  | with_follow_ups(Value, List<Tree<Value>>)
  // The surviving children of a group or a quorum, in the plan's order.
  | parts(List<Tree<Value>>)
  // The alternative that a fallback chose.
  | choice(Tree<Value>)

// Returns the node at a path, or none if it didn't survive.
pub fn Tree.get(self, path: [Text]) -> read Tree<Value>? {
  from self
  claim identical(result, subtree_at(self, path))

  [name, ..] = path else return self
  match @content {
    :value(_) => none
    :parts(parts) | :with_follow_ups(_, parts) =>
      (try parts.first_where(part => part.name == name)).get(path[1..])
    :choice(chosen) => if chosen.name == name { chosen.get(path[1..]) } else { none }
  }
}

// Looks through any fallbacks to what they chose. Any other node returns itself.
pub fn Tree.chosen(self) -> read Tree<Value> {
  claim identical(result, chosen_subtree(self))

  if @content is :choice(chosen) { chosen.chosen() } else { self }
}

// Returns the value of the source at a path, or of the source that a fallback there chose.
pub fn Tree.value(self, path: [Text]) -> read Value? {
  from self

  match (try @get(path)).chosen().content {
    :value(value) | :with_follow_ups(value, _) => value
    :parts(_) | :choice(_) => none
  }
}

// Returns what survives of a node if nothing more succeeds.
pub fn surviving<Value: Owned + Copy, Error: Owned>(node: Node<Value, Error>) -> Tree<Value>? {
  claim identical(result, largest_tree(node))

  proof status_is_exact(node)

  content: Content<Value> = match node.body {
    :source(some(:success(value))) => :value(value)
    :source(_) => return none
    :branch(branch) if branch.status() is not :usable => return none
    :branch(branch) if branch.rule is :fallback =>
      :choice(try surviving(branch.children[branch.contenders.last]))
    :branch(branch) => {
      var parts = List<Tree<Value>>()
      for at, child in branch.children {
        invariant identical(parts, largest_trees(branch.children, at))

        if surviving(child) is some(part) { parts.push(part) }
      }

      if branch.own_value is some(own) { :with_follow_ups(own.value, parts) } else { :parts(parts) }
    }
  }

  Tree { name: node.name, content }
}
