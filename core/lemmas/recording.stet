// Giving a source its new body records its report, and changes no other source.
import ../meaning { AnyPath, are_fresh, can_become, ends_alike, is_recorded }
import ../node { Body, Node, Outcome }
import ../plan { Plan }
import ./follow_ups { follow_ups_start_fresh }
import ./futures { can_stay, layouts_last }

// Whether this is the body of a source that has just been reported with this outcome and these
// follow-ups.
pub spec fn is_ending<Value: Owned, Error: Owned>(
  body: Body<Value, Error>,
  outcome: Outcome<Value, Error>,
  follow_ups: [Plan]?,
) -> Bool {
  match body {
    :source(reported) => identical(reported, some(outcome)) and follow_ups is none
    :branch(branch) => branch.own_value is some(own)
      and outcome is :success(value)
      and identical(own.value, value)
      and follow_ups is some(plans)
      and are_fresh(branch.children, :group, plans)
  }
}

// Whether the unfinished source at a path has been given this body, and all else is as it was.
pub spec fn changes_only<Value: Owned, Error: Owned>(
  before: Node<Value, Error>,
  after: Node<Value, Error>,
  path: [Text],
  new_body: Body<Value, Error>,
) -> Bool {
  if after.name != before.name or after.is_required != before.is_required { return false }
  :branch(was) = before.body
    else return path.size == 0 and before.body is :source(none) and identical(after.body, new_body)

  after.body is :branch(now)
    and now.rule == was.rule
    and identical(now.own_value, was.own_value)
    and identical(now.positions, was.positions)
    and path.size > 0
    and was.positions.get(path[0]) is some(at)
    and now.children.size == was.children.size
    and identical(now.children, was.children.with_item_at(at, now.children[at]))
    and changes_only(was.children[at], now.children[at], path[1..], new_body)
}

pub proof fn a_change_is_recorded<Value: Owned, Error: Owned>(
  before: Node<Value, Error>,
  after: Node<Value, Error>,
  path: [Text],
  new_body: Body<Value, Error>,
  outcome: Outcome<Value, Error>,
  follow_ups: [Plan]?,
) {
  require changes_only(before, after, path, new_body), is_ending(new_body, outcome, follow_ups)
  claim is_recorded(before, after, path, outcome, follow_ups)

  if before.body is :branch(was)
      and after.body is :branch(now)
      and was.positions.get(path[0]) is some(at) {
    a_change_is_recorded(
      was.children[at],
      now.children[at],
      path[1..],
      new_body,
      outcome,
      follow_ups,
    )
    can_stay(before)
    prove can_become(before, after)
    prove every other: AnyPath {
      other.names == path or ends_alike(before, after, other.names)
    } by {
      if other.names.size == 0 {
        layouts_last(before, after)
      } else if other.names[0] == path[0] {
        spec rest = other.names[1..]
        prove rest == path[1..] or ends_alike(was.children[at], now.children[at], rest)
      }
    }
  } else {
    follow_ups_start_fresh(after, outcome, follow_ups)
  }
}
