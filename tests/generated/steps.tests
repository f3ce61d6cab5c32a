// Compares small random runs with the model after every call.
import bulkhead { Demand, InvalidReport, NodePath, Stop, Update }
import random
import ./drawing { draw }
import ./model { Demands, Part, having }
import ./trial { Trial }

// Compares all that can be asked of a run with the model, and returns the model's demands.
fn compare(trial: Trial) -> Demands {
  Trial { page, outcomes, .. } = trial
  root = trial.so_far()
  demands = root.demands(outcomes)
  endings = root.endings(outcomes)
  for part in root.all() {
    expect page.status(part.path) == part.status(endings)
    expect page.demand(part.path) == demands.get(part.path)
  }

  for demand in Demand.all { expect page.sources(demand) == having(demands, demand) }

  answer = root.answer_at_deadline(outcomes, demands)
  expect page.answer_now("late") == answer
  expect page.is_settled() == endings.all(ending => root.tree(ending) == answer.tree)
  if page.is_settled() { expect page.answer() == answer }
  demands
}

// Where the model says that a loss has stopped so far.
fn stop_of(trial: Trial, lost: NodePath) -> Stop {
  root = trial.so_far()
  root.stop(root.endings(trial.outcomes)[0], lost)
}

fn checked_report(edit trial: Trial, path: NodePath, succeeded: Bool) -> Update {
  update = trial.report(path, succeeded)
  expect update.stop == if succeeded { none } else { stop_of(trial, path) }
  update
}

// If there's nothing to end, this expects a refusal, and returns an update that names nothing.
fn checked_give_up(edit trial: Trial, part: Part, before: Demands) -> Update {
  ended = part.unfinished(trial.outcomes)
  if ended.is_empty() {
    expect trial.give_up(part.path) fails InvalidReport { reason: :already_reported, .. }
    return Update { stop: none, needed: [], pointless: [] }
  }

  was_usable = part.status(trial.so_far().endings(trial.outcomes)) is :usable
  given_up = trial.give_up(part.path)
  expect given_up.ended == ended
  expect given_up.demands == ended.map(path => before[path])
  expect trial.page.status(part.path) == if was_usable { :usable } else { :lost }
  expect given_up.update.stop == if was_usable { none } else { stop_of(trial, part.path) }
  given_up.update
}

fn expect_changes(update: Update, before: Demands, now: Demands) {
  var changed = copy now
  changed.retain((other, demand) => before.get(other) != demand)
  expect update.needed.sorted() == having(changed, :needed).sorted()
  expect update.pointless.sorted() == having(changed, :pointless).sorted()
  expect update.standby.sorted() == having(changed, :standby).sorted()
}

// Runs a small plan to its end, and compares it with the model after every call. One plain source
// in `odds` fails.
fn compare_each_step(seed: u64, grows: Bool, gives_up: Bool, odds: Int) {
  var rng = random.new(seed)
  budget = 1 + rng.below(7)
  (plan, whole) = draw(edit rng, [], budget, grows)
  var trial = Trial.new(plan, whole), before = compare(trial)

  while rng.choice(trial.unfinished()) is some(path) {
    update = if gives_up and rng.below(2) == 0 {
      parts = trial.so_far().all()
      checked_give_up(edit trial, parts[rng.below(parts.size)], before)
    } else {
      // A source with follow-ups mostly succeeds, or few runs would get far into them.
      succeeded = rng.below(if whole.find(path).kind is :source { odds } else { 5 }) > 0
      checked_report(edit trial, path, succeeded)
    }

    now = compare(trial)
    expect_changes(update, before, now)
    before = now
  }
}

test "every step of a run agrees with the model" (seed: u64) {
  compare_each_step(seed, grows: each(false, true), gives_up: false, odds: 2)
}

test "giving up on any node, at any point in a run, agrees with the model" (seed: u64) {
  compare_each_step(seed, grows: each(false, true), gives_up: true, odds: 4)
}
