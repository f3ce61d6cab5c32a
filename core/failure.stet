// Follows each failure upward to the place where it stopped.
import ./lemmas/failed_sources { a_child_adds_its_failures, lists_failed, lists_failed_before }
import ./lemmas/paths { paths_of }
import ./lemmas/survival { shortfall_is_exact, status_is_exact }
import ./meaning {
  is_accurate, lists_each_once, lists_every_failure, node_at, outcome_at, stops_at, survives,
}
import ./node { Branch, Node }
import ./path { NodePath, Trail, into_paths, under }

pub type Absorber = optional | fallback | quorum | nothing

// The optional node, fallback or quorum that absorbed a failure, or the root if nothing did. An
// optional node is itself removed, while a fallback or a quorum loses only one child.
pub data Stop { path: NodePath, absorbed_by: Absorber }

pub type FailureKind =
  // The caller reported this failure or gave up on its source, whatever its error is.
  | reported
  // The source was unfinished and needed when `answer_now` was called.
  | late
  // The source was unfinished and on standby then, so it may never have been started.
  | standby

pub data Failure<Error: Owned> { path: NodePath, error: Error, kind: FailureKind, stop: Stop }

// A Stop, as a number of steps along the path to the node that was lost.
data Reach { depth: Size, absorbed_by: Absorber }

fn Reach.stop(self, path: [Text]) -> Stop {
  Stop { path: path[..@depth], absorbed_by: @absorbed_by }
}

const unabsorbed = Reach { depth: 0, absorbed_by: :nothing }

// Given where a failure stopped within a child, says where it stops within the child's parent.
fn lift<Value: Owned, Error: Owned>(
  parent: Branch<Value, Error>,
  child: Node<Value, Error>,
  inner: Reach,
) -> Reach {
  if inner.absorbed_by is not :nothing { return Reach { ..inner, depth: inner.depth + 1 } }
  if child.is_required or parent.falls_short() { return unabsorbed }
  match parent.rule {
    :group => Reach { depth: 1, absorbed_by: :optional }
    :quorum(_) => Reach { depth: 0, absorbed_by: :quorum }
    :fallback => Reach { depth: 0, absorbed_by: :fallback }
  }
}

// Finds the node at a path on the way down, and the reach that its loss has on the way back up.
fn follow<Value: Owned, Error: Owned>(
  node: Node<Value, Error>,
  path: [Text],
) -> (read Node<Value, Error>, Reach)? {
  from node
  claim (result is not none) == (node_at(node, path) is not none)
  claim if result is some((found, reach)) {
    identical(node_at(node, path), some(found))
      and identical(outcome_at(node, path), outcome_at(found, []))
      and reach.depth <= path.size
      and stops_at(node, path, path[..reach.depth], reach.absorbed_by)
  } else {
    outcome_at(node, path) is none
  }

  [name, ..] = path else return (node, unabsorbed)
  :branch(branch) = node.body else return none
  proof shortfall_is_exact(branch)
  child = branch.children[try branch.positions.get(name)]
  (found, inner) = try follow(child, path[1..])
  (found, lift(branch, child, inner))
}

// Returns none unless the path leads to a node that's lost, such as a source that failed.
pub fn stop_of<Value: Owned, Error: Owned>(node: Node<Value, Error>, path: [Text]) -> Stop? {
  claim (result is not none) == (node_at(node, path) is some(lost) and not survives(lost, true))
  claim outcome_at(node, path) is not some(:failure(_)) or result is not none
  claim if result is some(stop) { stops_at(node, path, stop.path, stop.absorbed_by) }

  (found, reach) = try follow(node, path)
  proof status_is_exact(found)
  if found.status() is :lost { reach.stop(path) } else { none }
}

// Lists every failed source in the plan's order, including those inside nodes that were removed.
pub fn failures<Value: Owned, Error: Owned + Copy>(
  node: Node<Value, Error>,
  kind_of: pure fn([Text]) -> FailureKind,
) -> List<Failure<Error>> {
  claim every failure in result {
    is_accurate(node, failure) and failure.kind == kind_of(failure.path)
  }

  claim lists_every_failure(node, result)
  claim lists_each_once(result)

  var found = List<Failure<Error>>()
  for path in take into_paths(failed_sources(node)) {
    kind = kind_of(path)
    found.push(failure_at(node, path, kind) else panic("the path leads to a source that failed"))
  }

  found
}

fn failure_at<Value: Owned, Error: Owned + Copy>(
  node: Node<Value, Error>,
  take path: NodePath,
  kind: FailureKind,
) -> Failure<Error>? {
  claim (result is not none) == (outcome_at(node, old path) is some(:failure(_)))
  claim if result is some(failure) {
    failure.path == old path and is_accurate(node, failure) and failure.kind == kind
  }

  (found, reach) = try follow(node, path)
  :source(some(:failure(error))) = found.body else return none
  Failure { error, kind, stop: reach.stop(path), path }
}

fn failed_sources<Value: Owned, Error: Owned>(node: Node<Value, Error>) -> List<Trail> {
  claim lists_failed(node, paths_of(result))

  var found = List<Trail>()
  match node.body {
    :source(outcome) => if outcome is some(:failure(_)) { found.push(Trail()) }
    :branch(branch) => for at, child in branch.children {
      // Each failed source of an earlier child has been listed once.
      invariant lists_failed_before(node, paths_of(found), at)

      inner = failed_sources(child)
      proof a_child_adds_its_failures(node, paths_of(found), at, paths_of(inner))
      found.append(under(child.name, inner))
    }
  }

  found
}
