// Follows each failure upward to the place where it stopped.
import ./lemmas/listing {
  covers_first_children, covers_one_more, is_from_first_children, repeats_nothing,
}
import ./lemmas/survival { shortfall_is_exact }
import ./meaning { is_accurate, lists_each_once, lists_every_failure, outcome_at, stops_at }
import ./node { Branch, Node }
import ./path { NodePath }

pub type Absorber = optional | fallback | quorum | nothing

// The optional node, fallback or quorum that absorbed a failure, or the root if nothing did. An
// optional node is itself removed, while a fallback or a quorum loses only one child.
pub data Stop { path: NodePath, absorbed_by: Absorber }

pub data Failure<Error: Owned> { path: NodePath, error: Error, stop: Stop }

const unabsorbed = Stop { path: [], absorbed_by: :nothing }

// Given where a failure stopped within a child, says where it stops within the child's parent.
fn lift<Value: Owned, Error: Owned>(
  parent: Branch<Value, Error>,
  child: Node<Value, Error>,
  take inner: Stop,
) -> Stop {
  if inner.absorbed_by is not :nothing {
    inner.path.insert(0, child.name)
    return inner
  }

  if child.is_required or parent.falls_short() { return unabsorbed }
  match parent.rule {
    :group => Stop { path: [child.name], absorbed_by: :optional }
    :quorum(_) => Stop { path: [], absorbed_by: :quorum }
    :fallback => Stop { path: [], absorbed_by: :fallback }
  }
}

// Returns none unless the path leads to a source that failed.
pub fn stop_of<Value: Owned, Error: Owned>(node: Node<Value, Error>, path: [Text]) -> Stop? {
  claim (result is not none) == (outcome_at(node, path) is some(:failure(_)))
  claim if result is some(stop) { stops_at(node, path, stop.path, stop.absorbed_by) }

  match node.body {
    :source(some(:failure(_))) if path.is_empty() => unabsorbed
    :source(_) => none
    :branch(branch) => {
      proof shortfall_is_exact(branch)
      child = branch.children[try branch.positions.get(try path.first())]
      lift(branch, child, try stop_of(child, path[1..]))
    }
  }
}

// Lists every failed source in the plan's order, including those inside nodes that were removed.
pub fn failures<Value: Owned, Error: Owned + Copy>(
  node: Node<Value, Error>,
) -> List<Failure<Error>> {
  claim every failure in result { is_accurate(node, failure) }
  claim lists_every_failure(node, result)
  claim lists_each_once(result)

  var found = List<Failure<Error>>()
  match node.body {
    :source(some(:failure(error))) => found.push(Failure { path: [], error, stop: unabsorbed })
    :source(_) => {}
    :branch(branch) => for at, child in branch.children {
      // Every failure in an earlier child has been listed.
      invariant covers_first_children(branch, found, at)

      // None has been listed twice, and none of them can come again from a later child.
      invariant lists_each_once(found) and is_from_first_children(branch, found, at)

      proof shortfall_is_exact(branch)
      below = failures(child)
      spec originals = below
      var lifted = List<Failure<Error>>()
      for count, inner in take below {
        invariant lifted.size == count

        var path = take inner.path
        path.insert(0, child.name)
        outer = Failure { path, error: inner.error, stop: lift(branch, child, inner.stop) }
        prove is_accurate(node, outer)
        lifted.push(outer)
      }

      proof covers_one_more(branch, at, found, originals, lifted)
      proof repeats_nothing(branch, at, found, originals, lifted)
      found.append(lifted)
    }
  }

  found
}
