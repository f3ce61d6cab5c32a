// Runs random plans through the package and the model, and compares them after every report.
import bulkhead {
  Answer, Content, Demand, GivenUp, InvalidPlan, InvalidReport, NodePath, Outcome, Plan, Stop, Tree,
  Update, fallback, group, quorum, source,
}
import random
import ./helpers { Page }
import ./model { Demands, Kind, Part, Outcomes, has_succeeded, having, outcome_of, value_of }

// These are easily confused, and every branch gives them to its children in an order of its own.
const odd_names: List<Text> = ["a", "A", "a ", "a/a", ""]

// Makes the same plan for the package and for the model, with at most `budget` sources. It's
// valid, unless `any_alternative` lets it have some that can't fail. With `grows`, some sources
// have follow-ups, which only the model knows of until they're reported.
fn draw(
  edit rng: random.Rng,
  path: NodePath,
  budget: Int,
  grows: Bool,
  any_alternative: Bool = false,
) -> (Plan, Part) {
  name = path.last() else "a"
  var part = Part { name, path, kind: :source, is_required: false, children: [] }
  if path.size == 5 or (budget == 1 and rng.below(5) > 0) { return (source(name), part) }

  count = if budget == 1 { rng.below(2) } else { 2 + rng.below(min(budget, 4) - 1) }
  kinds: List<Kind> = [:group, :quorum(rng.below(count + 1)), :fallback]
  has_follow_ups = grows and rng.below(3) == 0
  part.kind = if has_follow_ups {
    :group
  } else {
    kinds[rng.below(if count == 0 { 2 } else { 3 })]
  }

  var shares = List.filled(count, 1), plans = List<Plan>()
  if count > 0 {
    for _ in count..budget { shares[rng.below(count)] += 1 }
  }

  var names = copy odd_names
  rng.shuffle(edit names)
  for at, share in shares {
    must_be_fallible = not any_alternative and part.kind is :fallback and at < count - 1
    var drawn = draw(edit rng, path + [names[at]], share, grows, any_alternative)
    while must_be_fallible and drawn.1.survives_an_outage() {
      drawn = draw(edit rng, path + [names[at]], share, grows)
    }

    (plan, child) = drawn
    (marked, is_required) = match rng.below(4) {
      0 => (plan.optional(), false)
      1 if part.kind is not :fallback => (plan.required(), true)
      else => (plan, part.kind is :group)
    }

    plans.push(marked)
    part.children.push(Part { ..child, is_required })
  }

  if has_follow_ups {
    return (source(name), Part { ..part, kind: :with_follow_ups(plans) })
  }

  match part.kind {
    :quorum(minimum) => (quorum(name, minimum, plans), part)
    :fallback => (fallback(name, plans), part)
    else => (group(name, plans), part)
  }
}

// One run of a drawn plan, together with the outcomes that the model judges it by.
data Trial { page: Page, whole: Part, outcomes: Outcomes }

fn Trial.new(plan: Plan, take whole: Part) -> Trial {
  Trial { page: Page.new(plan), whole, outcomes: Outcomes() }
}

// The plan as far as the run knows it, without the follow-ups that haven't come.
fn Trial.so_far(self) -> Part { @whole.so_far(@outcomes) }

fn Trial.unfinished(self) -> List<NodePath> { @whole.unfinished(@outcomes) }

// Reports a source, with any follow-ups that the model has for it.
fn Trial.report(edit self, path: NodePath, succeeded: Bool) -> Update {
  outcome = outcome_of(path, succeeded)
  @outcomes[path] = outcome
  if succeeded and @whole.find(path).kind is :with_follow_ups(plans) {
    return @page.report_with_follow_ups(path, value_of(path), plans)
  }

  @page.report(path, outcome)
}

// The model works out for itself which sources this ends.
fn Trial.give_up(edit self, path: NodePath) -> GivenUp {
  error = "gave up on {path}"
  for ended in @whole.find(path).unfinished(copy @outcomes) { @outcomes[ended] = :failure(error) }
  @page.give_up(path, error)
}

// Reports all of these outcomes in a random order, in which each follow-up comes after its source.
fn play(
  edit rng: random.Rng,
  plan: Plan,
  whole: Part,
  outcomes: Outcomes,
  skips_pointless: Bool = false,
) -> Page {
  var trial = Trial.new(plan, whole), waiting = trial.unfinished()
  while not waiting.is_empty() {
    path = waiting.remove(rng.below(waiting.size))
    if skips_pointless and trial.page.demand(path) == :pointless { continue }
    succeeded = has_succeeded(outcomes, path)
    _ = trial.report(path, succeeded)
    if succeeded {
      waiting.append(whole.find(path).children.flat_map(child => child.unfinished(Outcomes())))
    }
  }

  trial.page
}

// Decides how every source will end, if it's ever reported. One in `odds` fails.
fn draw_outcomes(edit rng: random.Rng, whole: Part, odds: Int) -> Outcomes {
  var outcomes = Outcomes()
  for part in whole.all() {
    if part.is_source() {
      outcomes[part.path] = outcome_of(part.path, rng.below(odds) > 0)
    }
  }

  outcomes
}

// Compares all that can be asked of a run with the model, and returns the model's demands.
fn compare(trial: Trial) -> Demands {
  Trial { page, outcomes, .. } = trial
  root = trial.so_far()
  demands = root.demands(outcomes)
  endings = root.endings(outcomes)
  for part in root.all() {
    expect page.status(part.path) == part.status(endings)
    expect page.demand(part.path) == demands.get(part.path)
  }

  for demand in Demand.all { expect page.sources(demand) == having(demands, demand) }

  answer = root.answer_at_deadline(outcomes, demands)
  expect page.answer_now("late") == answer
  expect page.is_settled() == endings.all(ending => root.tree(ending) == answer.tree)
  if page.is_settled() { expect page.answer() == answer }
  demands
}

// Where the model says that a loss has stopped so far.
fn stop_of(trial: Trial, lost: NodePath) -> Stop {
  root = trial.so_far()
  root.stop(root.endings(trial.outcomes)[0], lost)
}

fn checked_report(edit trial: Trial, path: NodePath, succeeded: Bool) -> Update {
  update = trial.report(path, succeeded)
  expect update.stop == if succeeded { none } else { stop_of(trial, path) }
  update
}

// If there's nothing to end, this expects a refusal, and returns an update that names nothing.
fn checked_give_up(edit trial: Trial, part: Part, before: Demands) -> Update {
  ended = part.unfinished(trial.outcomes)
  if ended.is_empty() {
    expect trial.give_up(part.path) fails InvalidReport { reason: :already_reported, .. }
    return Update { stop: none, needed: [], pointless: [] }
  }

  was_usable = part.status(trial.so_far().endings(trial.outcomes)) is :usable
  given_up = trial.give_up(part.path)
  expect given_up.ended == ended
  expect given_up.demands == ended.map(path => before[path])
  expect trial.page.status(part.path) == if was_usable { :usable } else { :lost }
  expect given_up.update.stop == if was_usable { none } else { stop_of(trial, part.path) }
  given_up.update
}

fn expect_changes(update: Update, before: Demands, now: Demands) {
  var changed = copy now
  changed.retain((other, demand) => before.get(other) != demand)
  expect update.needed.sorted() == having(changed, :needed).sorted()
  expect update.pointless.sorted() == having(changed, :pointless).sorted()
  expect update.standby.sorted() == having(changed, :standby).sorted()
}

// Runs a small plan to its end, and compares it with the model after every call. One plain source
// in `odds` fails.
fn compare_each_step(seed: u64, grows: Bool, gives_up: Bool, odds: Int) {
  var rng = random.new(seed)
  budget = 1 + rng.below(7)
  (plan, whole) = draw(edit rng, [], budget, grows)
  var trial = Trial.new(plan, whole), before = compare(trial)

  while rng.choice(trial.unfinished()) is some(path) {
    update = if gives_up and rng.below(2) == 0 {
      parts = trial.so_far().all()
      checked_give_up(edit trial, parts[rng.below(parts.size)], before)
    } else {
      // A source with follow-ups mostly succeeds, or few runs would get far into them.
      succeeded = rng.below(if whole.find(path).kind is :source { odds } else { 5 }) > 0
      checked_report(edit trial, path, succeeded)
    }

    now = compare(trial)
    expect_changes(update, before, now)
    before = now
  }
}

test "every step of a run agrees with the model" (seed: u64) {
  compare_each_step(seed, grows: each(false, true), gives_up: false, odds: 2)
}

test "giving up on any node, at any point in a run, agrees with the model" (seed: u64) {
  compare_each_step(seed, grows: each(false, true), gives_up: true, odds: 4)
}

// Acts as a caller who starts only what's needed at first, and then what each update names.
fn follow_the_updates(seed: u64, grows: Bool, gives_up: Bool, cancels: Bool) {
  var rng = random.new(seed)
  (plan, whole) = draw(edit rng, [], 40, grows)
  var outcomes = draw_outcomes(edit rng, whole, 5)
  var trial = Trial.new(plan, whole), running = trial.page.sources(:needed)

  while rng.choice(running) is some(path) {
    dropped = trial.page.sources(:pointless)
    settled = if trial.page.is_settled() { some(trial.page.answer()) } else { none }
    (ended, update): (List<NodePath>, Update) = if gives_up and rng.below(4) == 0 {
      given_up = trial.give_up(path.first_items(max(path.size - rng.below(3), 0)))
      (given_up.ended, given_up.update)
    } else {
      ([path], trial.report(path, has_succeeded(outcomes, path)))
    }

    expect dropped.all(other => trial.page.demand(other) is none | some(:pointless))
    if settled is some(answer) { expect trial.page.answer().tree == answer.tree }
    running = running.filter(other => not ended.has(other)) + update.needed
    if cancels { running.retain(other => not update.pointless.has(other)) }
  }

  // The tree is the one that running everything would give, apart from what was given up on.
  for path, outcome in trial.outcomes { outcomes[path] = outcome }
  expect trial.page.is_settled() and trial.page.answer().tree == whole.tree(outcomes)
}

test "a caller who only follows the updates gets the whole tree" (seed: u64, cancels: Bool) {
  follow_the_updates(seed, grows: each(false, true), gives_up: false, cancels)
}

test "a caller who gives up on parts still gets an answer, and pointless work stays pointless" (
  seed: u64,
) {
  follow_the_updates(seed, grows: each(false, true), gives_up: true, cancels: false)
}

test "forty sources give the same answer in any order, and the same tree if pointless work is skipped" (
  seed: u64,
) {
  var rng = random.new(seed)
  (plan, whole) = draw(edit rng, [], 40, grows: each(false, true))
  outcomes = draw_outcomes(edit rng, whole, 5)
  root = whole.so_far(outcomes)

  var answers = List<Answer<Text, Text>>()
  for skips_pointless in [false, false, true] {
    answers.push(play(edit rng, plan, whole, outcomes, skips_pointless).answer())
  }

  expect answers[0] == answers[1] and answers[0] == root.answer_at_deadline(outcomes, Demands())
  expect answers.all(answer => answer.tree == root.tree(outcomes))
}

test "a plan is refused at the first alternative that the model refuses" (seed: u64) {
  var rng = random.new(seed)
  budget = 1 + rng.below(40)
  (plan, root) = draw(edit rng, [], budget, grows: false, any_alternative: true)
  refused = root.refused_alternatives().first()
  _ = Page.new(plan) catch e {
    expect e.path == refused and e.flaw == :infallible_alternative
    return
  }

  expect refused is none
}

test "a fallback keeps an alternative whose sources gave nothing only if it's the last" (
  seed: u64,
) {
  var rng = random.new(seed)
  budget = 1 + rng.below(12)
  (plan, whole) = draw(edit rng, [], budget, grows: each(false, true), any_alternative: true)
  outcomes = draw_outcomes(edit rng, whole, 2)
  page = play(edit rng, plan, whole, outcomes) catch InvalidPlan(_) { return }

  tree = page.answer().tree else return
  for part in whole.all().filter(part => part.kind is :fallback) {
    for alternative in part.children[..part.children.size - 1] {
      sources = alternative.unfinished(Outcomes())
      if tree.get(alternative.path) is none or sources.is_empty() { continue }
      expect sources.any(path => tree.value(path) is not none)
    }
  }
}

test "a quorum of 1 lets the backup in just when it has hits, and every one can fail" (seed: u64) {
  var rng = random.new(seed)
  drawn = List.filled_by(rng.below(4), at => {
    budget = 1 + rng.below(4)
    draw(edit rng, ["p{at}"], budget, grows: false)
  })

  hits = drawn.map(((plan, _)) => plan)
  var page = Page.new(fallback("tips", [source("live"), source("cached")]))
  _ = page.report(["cached"], :success("old"))
  _ = page.report_with_follow_ups(["live"], "ids", [quorum("hits", min(1, hits.size), hits)])

  // The deadline fails all that the hits are waiting for.
  all_can_fail =
    drawn.all(((_, hit)) => not hit.sources().is_empty() and not hit.survives_an_outage())
  expect page.answer_now("down").tree?.value([])
    == if all_can_fail and not hits.is_empty() { "old" } else { "ids" }
}

// No drawn node has this name.
const own: Text = "own result"

// The plan in which each source that has follow-ups is a group of its own result and those.
fn planned_ahead(part: Part) -> Plan {
  children = part.children.map(child => {
    if child.is_required {
      planned_ahead(child).required()
    } else {
      planned_ahead(child).optional()
    }
  })

  match part.kind {
    :source => source(part.name)
    :with_follow_ups(_) => group(part.name, [source(own)] + children)
    :group => group(part.name, children)
    :quorum(minimum) => quorum(part.name, minimum, children)
    :fallback => fallback(part.name, children)
  }
}

// Turns each group that has its own result back into a source with follow-ups.
fn without_own_results(tree: Tree<Text>) -> Tree<Text> {
  content: Content<Text> = match tree.content {
    :parts(parts)
      if parts.first() is some(first) and first.name == own and first.content is :value(value) =>
        :with_follow_ups(value, parts[1..].map(without_own_results))
    :parts(parts) => :parts(parts.map(without_own_results))
    :choice(chosen) => :choice(without_own_results(chosen))
    :value(_) | :with_follow_ups(_, _) => tree.content
  }

  Tree { name: tree.name, content }
}

test "a run keeps and loses what it would if its follow-ups had been planned from the start" (
  seed: u64,
) {
  var rng = random.new(seed)
  budget = 1 + rng.below(40)
  (plan, whole) = draw(edit rng, [], budget, grows: true)

  // Some sources are left unfinished, for the deadline.
  var trial = Trial.new(plan, whole)
  for _ in 0..rng.below(2 * budget) {
    path = rng.choice(trial.unfinished()) else break
    _ = trial.report(path, rng.below(5) > 0)
  }

  root = trial.so_far()
  var planned = Page.new(planned_ahead(root))
  for path, outcome in trial.outcomes {
    place = if root.find(path).kind is :source { path } else { path + [own] }
    _ = planned.report(place, outcome)
  }

  page = trial.page
  for demand in Demand.all { expect page.sources(demand) == planned.sources(demand) }
  for part in root.all() { expect page.status(part.path) == planned.status(part.path) }
  expected = planned.answer_now("late")
  expect page.answer_now("late")
    == Answer { ..expected, tree: expected.tree.map(without_own_results) }
}

test "whatever follow-ups come, pointless work stays pointless and a settled tree stays" (
  seed: u64,
) {
  var rng = random.new(seed)
  (plan, whole) = draw(edit rng, [], 20, grows: true)
  var trial = Trial.new(plan, whole), dropped = List<NodePath>()
  while rng.choice(trial.unfinished()) is some(path) {
    settled = if trial.page.is_settled() { some(trial.page.answer()) } else { none }
    dropped.append(trial.page.sources(:pointless))
    _ = trial.report(path, rng.below(3) > 0)

    for wanted in trial.page.sources(:needed) + trial.page.sources(:standby) {
      expect dropped.all(place => place != wanted.first_items(place.size))
    }

    if settled is some(answer) { expect trial.page.answer().tree == answer.tree }
  }
}

test "follow-ups are refused just as a group's children are, and a refusal changes nothing" (
  seed: u64,
) {
  var rng = random.new(seed)
  follow_ups = List.filled_by(rng.below(4), _ => {
    name = odd_names[rng.below(odd_names.size)]
    budget = 1 + rng.below(6)
    draw(edit rng, [name], budget, grows: false, any_alternative: true).0
  })

  var page = Page.new(group("page", [fallback("f", [source("live"), source("cached")])]))
  before = page.answer_now("late")
  _ = Page.new(group("live", follow_ups)) catch expected {
    _ = page.report_with_follow_ups(["f", "live"], "ids", follow_ups) catch InvalidPlan(e) {
      expect e.path == ["f", "live"] + expected.path and e.flaw == expected.flaw
      Update { stop: none, needed: [], pointless: [] }
    }

    expect page.answer_now("late") == before
    return
  }

  expect page.report_with_follow_ups(["f", "live"], "ids", follow_ups).stop is none
}

// A node's path, and those that a caller might give by mistake: with a name added or left out.
fn paths_near(path: NodePath) -> List<NodePath> {
  [path]
    + odd_names.map(name => path + [name])
    + List.filled_by(path.size, at => path[..at] + path[at + 1..])
}

test "a lookup finds just what the model keeps at that path" (seed: u64) {
  var rng = random.new(seed)
  budget = 1 + rng.below(12)
  (plan, root) = draw(edit rng, [], budget, grows: each(false, true))
  outcomes = draw_outcomes(edit rng, root, 4)
  tree = play(edit rng, plan, root, outcomes).answer().tree else return
  kept = Map.of(root.kept(outcomes), part => (part.path, part))
  for path in root.all().flat_map(part => paths_near(part.path)) {
    part = kept.get(path) else {
      expect tree.get(path) is none and tree.value(path) is none
      continue
    }

    chosen = part.chosen(outcomes)
    expect tree.get(path) == part.tree(outcomes)
    expect tree.get(path)?.chosen() == chosen.tree(outcomes)
    expect tree.value(path) == if chosen.is_source() { some(value_of(chosen.path)) } else { none }
  }
}
