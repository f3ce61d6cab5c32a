// Runs larger random plans to their end, and checks their answers.
import bulkhead { Answer, NodePath, Update }
import random
import ./drawing { draw, draw_outcomes, odd_names }
import ./model { Demands, has_succeeded, value_of }
import ./trial { Trial, play }

// Acts as a caller who starts only what's needed at first, and then what each update names.
fn follow_the_updates(seed: u64, grows: Bool, gives_up: Bool, cancels: Bool) {
  var rng = random.new(seed)
  (plan, whole) = draw(edit rng, [], 40, grows)
  var outcomes = draw_outcomes(edit rng, whole, 5)
  var trial = Trial.new(plan, whole), running = trial.page.sources(:needed)

  while rng.choice(running) is some(path) {
    dropped = trial.page.sources(:pointless)
    settled = if trial.page.is_settled() { some(trial.page.answer()) } else { none }
    (ended, update): (List<NodePath>, Update) = if gives_up and rng.below(4) == 0 {
      given_up = trial.give_up(path.first_items(max(path.size - rng.below(3), 0)))
      (given_up.ended, given_up.update)
    } else {
      ([path], trial.report(path, has_succeeded(outcomes, path)))
    }

    expect dropped.all(other => trial.page.demand(other) is none | some(:pointless))
    if settled is some(answer) { expect trial.page.answer().tree == answer.tree }
    running = running.filter(other => not ended.has(other)) + update.needed
    if cancels { running.retain(other => not update.pointless.has(other)) }
  }

  // The tree is the one that running everything would give, apart from what was given up on.
  for path, outcome in trial.outcomes { outcomes[path] = outcome }
  expect trial.page.is_settled() and trial.page.answer().tree == whole.tree(outcomes)
}

test "a caller who only follows the updates gets the whole tree" (seed: u64, cancels: Bool) {
  follow_the_updates(seed, grows: each(false, true), gives_up: false, cancels)
}

test "a caller who gives up on parts still gets an answer, and pointless work stays pointless" (
  seed: u64,
) {
  follow_the_updates(seed, grows: each(false, true), gives_up: true, cancels: false)
}

test "forty sources give the same answer in any order, and the same tree if pointless work is skipped" (
  seed: u64,
) {
  var rng = random.new(seed)
  (plan, whole) = draw(edit rng, [], 40, grows: each(false, true))
  outcomes = draw_outcomes(edit rng, whole, 5)
  root = whole.so_far(outcomes)

  var answers = List<Answer<Text, Text>>()
  for skips_pointless in [false, false, true] {
    answers.push(play(edit rng, plan, whole, outcomes, skips_pointless).answer())
  }

  expect answers[0] == answers[1] and answers[0] == root.answer_at_deadline(outcomes, Demands())
  expect answers.all(answer => answer.tree == root.tree(outcomes))
}

// A node's path, and those that a caller might give by mistake: with a name added or left out.
fn paths_near(path: NodePath) -> List<NodePath> {
  [path]
    + odd_names.map(name => path + [name])
    + List.filled_by(path.size, at => path[..at] + path[at + 1..])
}

test "a lookup finds just what the model keeps at that path" (seed: u64) {
  var rng = random.new(seed)
  budget = 1 + rng.below(12)
  (plan, root) = draw(edit rng, [], budget, grows: each(false, true))
  outcomes = draw_outcomes(edit rng, root, 4)
  tree = play(edit rng, plan, root, outcomes).answer().tree else return
  kept = Map.of(root.kept(outcomes), part => (part.path, part))
  for path in root.all().flat_map(part => paths_near(part.path)) {
    part = kept.get(path) else {
      expect tree.get(path) is none and tree.value(path) is none
      continue
    }

    chosen = part.chosen(outcomes)
    expect tree.get(path) == part.tree(outcomes)
    expect tree.get(path)?.chosen() == chosen.tree(outcomes)
    expect tree.value(path) == if chosen.is_source() { some(value_of(chosen.path)) } else { none }
  }
}
