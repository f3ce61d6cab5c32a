// Gathering the failures of each child in turn leaves none out, and lists none twice.
import ../failure { Failure }
import ../meaning { AnyPath, lists_each_once, lists_every_failure, outcome_at }
import ../node { Branch }

pub spec fn covers_first_children<Value: Owned, Error: Owned>(
  branch: Branch<Value, Error>,
  found: [Failure<Error>],
  count: Int,
) -> Bool {
  every path: AnyPath {
    not failed_in_first_children(branch, path.names, count)
      or any failure in found { failure.path == path.names }
  }
}

spec fn failed_in_first_children<Value: Owned, Error: Owned>(
  branch: Branch<Value, Error>,
  path: [Text],
  count: Int,
) -> Bool {
  path.size > 0
    and branch.positions.get(path[0]) is some(at)
    and at < count
    and outcome_at(branch.children[at], path[1..]) is some(:failure(_))
}

pub proof fn covers_one_more<Value: Owned, Error: Owned>(
  branch: Branch<Value, Error>,
  at: Int,
  found: [Failure<Error>],
  inner: [Failure<Error>],
  lifted: [Failure<Error>],
) {
  require 0 <= at < branch.children.size, covers_first_children(branch, found, at)
  require lists_every_failure(branch.children[at], inner), lifted.size == inner.size
  require every i in 0..inner.size { lifted[i].path == [branch.children[at].name] + inner[i].path }
  claim covers_first_children(branch, found + lifted, at + 1)

  prove every path: AnyPath {
    if failed_in_first_children(branch, path.names, at + 1)
        and not failed_in_first_children(branch, path.names, at) {
      any failure in lifted { failure.path == path.names }
    }
  }
}

pub spec fn is_from_first_children<Value: Owned, Error: Owned>(
  branch: Branch<Value, Error>,
  found: [Failure<Error>],
  count: Int,
) -> Bool {
  every failure in found {
    failure.path.size > 0 and branch.positions.get(failure.path[0]) is some(at) and at < count
  }
}

pub proof fn repeats_nothing<Value: Owned, Error: Owned>(
  branch: Branch<Value, Error>,
  at: Int,
  found: [Failure<Error>],
  inner: [Failure<Error>],
  lifted: [Failure<Error>],
) {
  require 0 <= at < branch.children.size,
    lists_each_once(found),
    is_from_first_children(branch, found, at)
  require lists_each_once(inner), lifted.size == inner.size
  require every i in 0..inner.size { lifted[i].path == [branch.children[at].name] + inner[i].path }
  claim lists_each_once(found + lifted) and is_from_first_children(branch, found + lifted, at + 1)
}
