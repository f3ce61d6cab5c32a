// Draws random plans, and the outcomes that their sources will have.
import bulkhead { NodePath, Plan, fallback, group, quorum, source }
import random
import ./model { Kind, Outcomes, Part, outcome_of }

// These are easily confused, and every branch gives them to its children in an order of its own.
pub const odd_names: List<Text> = ["a", "A", "a ", "a/a", ""]

// Makes the same plan for the package and for the model, with at most `budget` sources. It's
// valid, unless `any_alternative` lets it have some that can't fail. With `grows`, some sources
// have follow-ups, which only the model knows of until they're reported.
pub fn draw(
  edit rng: random.Rng,
  path: NodePath,
  budget: Int,
  grows: Bool,
  any_alternative: Bool = false,
) -> (Plan, Part) {
  name = path.last() else "a"
  var part = Part { name, path, kind: :source, is_required: false, children: [] }
  if path.size == 5 or (budget == 1 and rng.below(5) > 0) { return (source(name), part) }

  count = if budget == 1 { rng.below(2) } else { 2 + rng.below(min(budget, 4) - 1) }
  kinds: List<Kind> = [:group, :quorum(rng.below(count + 1)), :fallback]
  has_follow_ups = grows and rng.below(3) == 0
  part.kind = if has_follow_ups {
    :group
  } else {
    kinds[rng.below(if count == 0 { 2 } else { 3 })]
  }

  var shares = List.filled(count, 1), plans = List<Plan>()
  if count > 0 {
    for _ in count..budget { shares[rng.below(count)] += 1 }
  }

  var names = copy odd_names
  rng.shuffle(edit names)
  for at, share in shares {
    must_be_fallible = not any_alternative and part.kind is :fallback and at < count - 1
    var drawn = draw(edit rng, path + [names[at]], share, grows, any_alternative)
    while must_be_fallible and drawn.1.survives_an_outage() {
      drawn = draw(edit rng, path + [names[at]], share, grows)
    }

    (plan, child) = drawn
    (marked, is_required) = match rng.below(4) {
      0 => (plan.optional(), false)
      1 if part.kind is not :fallback => (plan.required(), true)
      else => (plan, part.kind is :group)
    }

    plans.push(marked)
    part.children.push(Part { ..child, is_required })
  }

  if has_follow_ups {
    return (source(name), Part { ..part, kind: :with_follow_ups(plans) })
  }

  match part.kind {
    :quorum(minimum) => (quorum(name, minimum, plans), part)
    :fallback => (fallback(name, plans), part)
    else => (group(name, plans), part)
  }
}

// Decides how every source will end, if it's ever reported. One in `odds` fails.
pub fn draw_outcomes(edit rng: random.Rng, whole: Part, odds: Int) -> Outcomes {
  var outcomes = Outcomes()
  for part in whole.all() {
    if part.is_source() {
      outcomes[part.path] = outcome_of(part.path, rng.below(odds) > 0)
    }
  }

  outcomes
}
