// Checks on random plans that follow-ups act as if they had been planned.
import bulkhead {
  Answer, Content, Demand, InvalidPlan, NodePath, Plan, Tree, Update, fallback, group, quorum,
  source,
}
import random
import ../helpers { Page }
import ./drawing { draw, odd_names }
import ./model { Part }
import ./trial { Trial }

// No drawn node has this name.
const own: Text = "own result"

// The plan in which each source that has follow-ups is a group of its own result and those.
fn planned_ahead(part: Part) -> Plan {
  children = part.children.map(child => {
    if child.is_required {
      planned_ahead(child).required()
    } else {
      planned_ahead(child).optional()
    }
  })

  match part.kind {
    :source => source(part.name)
    :with_follow_ups(_) => group(part.name, [source(own)] + children)
    :group => group(part.name, children)
    :quorum(minimum) => quorum(part.name, minimum, children)
    :fallback => fallback(part.name, children)
  }
}

// Turns each group that has its own result back into a source with follow-ups.
fn without_own_results(tree: Tree<Text>) -> Tree<Text> {
  content: Content<Text> = match tree.content {
    :parts(parts)
      if parts.first() is some(first) and first.name == own and first.content is :value(value) =>
        :with_follow_ups(value, parts[1..].map(without_own_results))
    :parts(parts) => :parts(parts.map(without_own_results))
    :choice(chosen) => :choice(without_own_results(chosen))
    :value(_) | :with_follow_ups(_, _) => tree.content
  }

  Tree { name: tree.name, content }
}

test "a run keeps and loses what it would if its follow-ups had been planned from the start" (
  seed: u64,
) {
  var rng = random.new(seed)
  budget = 1 + rng.below(40)
  (plan, whole) = draw(edit rng, [], budget, grows: true)

  // Some sources are left unfinished, for the deadline.
  var trial = Trial.new(plan, whole)
  for _ in 0..rng.below(2 * budget) {
    path = rng.choice(trial.unfinished()) else break
    _ = trial.report(path, rng.below(5) > 0)
  }

  root = trial.so_far()
  var planned = Page.new(planned_ahead(root))
  for path, outcome in trial.outcomes {
    place = if root.find(path).kind is :source { path } else { path + [own] }
    _ = planned.report(place, outcome)
  }

  page = trial.page
  for demand in Demand.all { expect page.sources(demand) == planned.sources(demand) }
  for part in root.all() { expect page.status(part.path) == planned.status(part.path) }
  expected = planned.answer_now("late")
  expect page.answer_now("late")
    == Answer { ..expected, tree: expected.tree.map(without_own_results) }
}

test "whatever follow-ups come, pointless work stays pointless and a settled tree stays" (
  seed: u64,
) {
  var rng = random.new(seed)
  (plan, whole) = draw(edit rng, [], 20, grows: true)
  var trial = Trial.new(plan, whole), dropped = List<NodePath>()
  while rng.choice(trial.unfinished()) is some(path) {
    settled = if trial.page.is_settled() { some(trial.page.answer()) } else { none }
    dropped.append(trial.page.sources(:pointless))
    _ = trial.report(path, rng.below(3) > 0)

    for wanted in trial.page.sources(:needed) + trial.page.sources(:standby) {
      expect dropped.all(place => place != wanted.first_items(place.size))
    }

    if settled is some(answer) { expect trial.page.answer().tree == answer.tree }
  }
}

test "follow-ups are refused just as a group's children are, and a refusal changes nothing" (
  seed: u64,
) {
  var rng = random.new(seed)
  follow_ups = List.filled_by(rng.below(4), _ => {
    name = odd_names[rng.below(odd_names.size)]
    budget = 1 + rng.below(6)
    draw(edit rng, [name], budget, grows: false, any_alternative: true).0
  })

  var page = Page.new(group("page", [fallback("f", [source("live"), source("cached")])]))
  before = page.answer_now("late")
  _ = Page.new(group("live", follow_ups)) catch expected {
    _ = page.report_with_follow_ups(["f", "live"], "ids", follow_ups) catch InvalidPlan(e) {
      expect e.path == ["f", "live"] + expected.path and e.flaw == expected.flaw
      Update { stop: none, needed: [], pointless: [] }
    }

    expect page.answer_now("late") == before
    return
  }

  expect page.report_with_follow_ups(["f", "live"], "ids", follow_ups).stop is none
}
